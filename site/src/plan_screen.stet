// A plan's public page.
import icons { Icon }
import ./layout { Layout }
import ./plan_parts { PhaseBadge, PlanDate }
import ../../src/plans
import ../../src/account

view PlanScreen(plan_id: Text) at "/plans/{plan_id}" in Layout {
  live plan = await Server.plans.one(plan_id)
  live viewer = await Server.account.viewer()

  <title>{@plan.details.title}</title>
  <header>
    <div class="stack plan-heading">
      <h1>{@plan.details.title}</h1>
      <div class="row"><PhaseBadge phase={@plan.phase}/><PlanDate plan={@plan}/></div>
    </div>
    if @viewer?.role == :lead and @plan.phase is not :published {
      <a class="button ghost" href="/plans/{plan_id}/edit">"Edit plan"</a>
    }
  </header>
  <p class="prose">{@plan.details.summary}</p>
  if @plan.details.documents is some(address) and safe_href(address) is some(link) {
    <p>
      <a class="with-icon" href={link} target="_blank" rel="noreferrer">
        "Read the draft plan"
        <Icon name={icons.external_link}/>
      </a>
    </p>
  }
}
