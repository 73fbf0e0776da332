// Where a resident writes a letter, beside a preview of the paragraphs that will be answered.
import drafts
import editing { Draft }
import icons { Icon }
import router
import widgets/toasts
import ../../share/letter_text
import ../../src/account
import ../../src/letters { NewLetter }
import ../../src/plans
import ./layout { Field, Layout }
import ./plan_parts { PlanDate }
import ./reading { ResidentParagraph }

view WriteScreen(plan_id: Text) at "/plans/{plan_id}/write" in Layout {
  live me = await Server.account.me()
  live plan = await Server.plans.one(plan_id)

  <title>"Write a letter"</title>
  <header>
    <hgroup>
      <h1>"Write a letter"</h1>
      <p>"About " <a href="/plans/{plan_id}">{@plan.details.title}</a></p>
    </hgroup>
    <PlanDate plan={@plan}/>
  </header>
  if @me.role is not :resident {
    <p class="alert">"Letters come from residents, and you're signed in as a planner."</p>
    return
  }

  // The form stays if the plan closes meanwhile, so that nobody's writing vanishes under them.
  if @plan.phase is not :open {
    <p class="alert warning">"This plan no longer takes letters."</p>
  }
  <LetterForm plan_id={plan_id} can_send={@plan.phase is :open}/>
}

view LetterForm(plan_id: Str, can_send: Bool) {
  var draft = Draft<NewLetter>.blank()

  <div class="writing">
    <form
      edits={edit @draft}
      key={plan_id}
      on.submit={
        id = await Server.letters.send(plan_id, form)
        toasts.show("Your letter has been sent.", kind: :success)
        router.push("/letters/{plan_id}/{id}")
      }
    >
      <Field
        label="Subject"
        value={edit @draft.subject}
        dir={reading.direction(@draft.subject.text())}
        required
      />
      <div>
        <label>
          "Your letter"
          <textarea
            value={edit @draft.body}
            dir={reading.field_direction(@draft.body.text())}
            aria-describedby="letter-hint"
            required
          ></textarea>
        </label>
      </div>
      <small id="letter-hint" class="muted">
        "Give each point its own paragraph, with an empty line in between. Once it's sent you can withdraw a letter, but not edit it. Signing out erases a letter that hasn't been sent."
      </small>
      <drafts.Autosave name="letter"/>
      <footer>
        <button class="primary" disabled={not can_send}>
          <Icon name={icons.send}/>"Send letter"
        </button>
      </footer>
    </form>
    <Preview text={@draft.body.text()}/>
  </div>
}

view Preview(text: Str) {
  live paragraphs = letter_text.paragraphs(text)

  <aside class="paper" aria-label="Preview">
    <p class="eyebrow">
      "The planners will read {@paragraphs.size.with_noun("paragraph", "paragraphs")}"
    </p>
    if @paragraphs.is_empty() { <p class="muted">"They appear here as you type."</p> }
    <ol class="paragraphs">
      for i, paragraph in @paragraphs key i { <li><ResidentParagraph text={paragraph}/></li> }
    </ol>
  </aside>
}
