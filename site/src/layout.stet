// What the screens share.
import avatar { Avatar }
import drafts
import icons { Icon }
import router
import widgets/dialog
import widgets/toasts
import ../../src/account { Me }
import ./reading { ResidentLine }
import ./sign_in { SignInAgain }

// Goes around every screen.
pub view Layout(children: view()) {
  live viewer = await Server.account.viewer()

  // Shows what other people have done meanwhile.
  task live { await Server.follow_changes() }

  <title>"Every Objection Gets Its Answer"</title>
  if Server.session_ended { <SignInAgain/> }

  // An invisible screen keeps its typing and its scroll position.
  <div class="shell" class.signed-out={Server.session_ended}>
    <TopBar viewer={@viewer}/>
    <main class="flow">children() <drafts.UnsavedDrafts/></main>
  </div>
  <dialog.ConfirmDialog/>
  <toasts.ToastList/>

  // The last title wins, so this replaces the hidden screen's.
  if Server.session_ended { <title>"Sign in again"</title> }
}

// For a screen that's just a form.
pub view NarrowLayout(children: view()) in Layout { <div class="stack form-page">children()</div> }

// This only decides what's offered. The server decides what's allowed.
pub fn is_planner(viewer: Me?) -> Bool { viewer is some(me) and me.role is not :resident }

view TopBar(viewer: Me?) {
  live section = router.segments().first() else "plans"

  <header>
    <a class="brand" href="/"><Icon name={icons.landmark}/>"Consultation board"</a>
    <nav>
      <a href="/" aria-current={if @section is "plans" | "desk" { "page" }}>
        <Icon name={icons.map}/>"Plans"
      </a>
      if viewer?.role == :resident {
        <a href="/letters" aria-current={if @section == "letters" { "page" }}>
          <Icon name={icons.mail}/>
          "My letters"
        </a>
      }
      if is_planner(viewer) {
        <a href="/people" aria-current={if @section == "people" { "page" }}>
          <Icon name={icons.users}/>
          "People"
        </a>
      }
    </nav>
    <div class="row screen-only">
      if viewer is some(me) {
        <a class="account-link" href="/account" aria-label="Your account">
          <Avatar name={reading.in_plain_order(me.name)}/>
          <span class="wide-only"><ResidentLine text={me.name}/></span>
        </a>
        <button class="ghost small" on.click={Server.sign_out("/")}>"Sign out"</button>
      } else {
        <a class="button small" href="/sign-in">"Sign in or join"</a>
      }
    </div>
  </header>
}

// An input and its label. If what's typed is refused, Stet puts the reason after the label, inside
// the div.
pub view Field(label: Str, ...input) {<div><label>{label} <input .../></label></div>}

pub view PrintButton() {
  <button class="ghost end screen-only" on.click={Window.print()}>
    <Icon name={icons.printer}/>"Print"
  </button>
}

pub view BackLink(label: Str, ...a) {
  <a class="with-icon" ...><Icon name={icons.arrow_left}/>{label}</a>
}
