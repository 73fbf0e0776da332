// A plan's public page.
import icons { Icon }
import ../../src/account
import ../../src/letters
import ../../src/plans
import ../../src/report
import ./layout { Layout, PrintButton, is_planner }
import ./letter_screens { LetterList }
import ./plan_parts { PhaseBadge, PlanDate }
import ./report_view { ReportView }

view PlanScreen(plan_id: Text) at "/plans/{plan_id}" in Layout {
  live plan = await Server.plans.one(plan_id)
  live published = await Server.report.published(plan_id)
  live viewer = await Server.account.viewer()

  <title>{@plan.details.title}</title>
  <header>
    <div class="stack plan-heading">
      <h1>{@plan.details.title}</h1>
      <div class="row"><PhaseBadge phase={@plan.phase}/><PlanDate plan={@plan}/></div>
    </div>
    if @viewer?.role == :lead and @plan.phase is not :published {
      <a class="button ghost" href="/plans/{plan_id}/edit">"Edit plan"</a>
    }
    if is_planner(@viewer) {
      <a class="button primary screen-only" href="/desk/{plan_id}/letters">"Open the desk"</a>
    } else if @plan.phase is :open {
      <a class="button primary" href="/plans/{plan_id}/write">
        <Icon name={icons.pen_line}/>"Write a letter"
      </a>
    }
  </header>
  <p class="prose">{@plan.details.summary}</p>
  if @plan.details.documents is some(address) and safe_href(address) is some(link) {
    <p class="plan-documents">
      <a class="with-icon" href={link} target="_blank" rel="noreferrer">
        "Read the draft plan"
        <Icon name={icons.external_link}/>
      </a>
    </p>
  }
  if @viewer is not none { <YourLetters plan_id={plan_id}/> }
  <section>
    <header>
      <h2>"What residents raised, and what the town answered"</h2>
      if @published is not none { <PrintButton/> }
    </header>
    if @published is some(shown) {
      <ReportView shown={shown}/>
    } else {
      <p class="empty">
        "The responses will all be published here together, once every letter has been dealt with."
      </p>
    }
  </section>
}

view YourLetters(plan_id: Str) {
  live mine = Server.letters.mine()
  live about_plan = (@mine else []).filter(letter => letter.plan_id == plan_id)

  if not @about_plan.is_empty() {
    <section class="screen-only">
      <h2>"Your letters"</h2><LetterList own_letters={@about_plan}/>
    </section>
  }
}
