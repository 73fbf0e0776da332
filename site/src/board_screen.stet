// The first screen, which lists the plans for everyone.
import ../../src/account
import ../../src/plans { ShownPlan }
import ./layout { Layout, is_planner }
import ./plan_parts { PhaseBadge, PlanDate }

view BoardScreen() at "/" in Layout {
  live all_plans = await Server.plans.list()
  live viewer = await Server.account.viewer()

  if is_planner(@viewer) { <h1 class="sr-only">"Consultation board"</h1> } else { <Welcome/> }
  <header>
    <h2>"Plans"</h2>
    if @viewer?.role == :lead { <a class="button primary" href="/new-plan">"Add a plan"</a> }
  </header>
  if @all_plans.is_empty() {
    <p class="empty">"No plans are out for consultation yet."</p>
  }
  <div class="plan-cards">
    for plan in @all_plans { <PlanCard plan={plan} has_desk={is_planner(@viewer)}/> }
  </div>
}

view Welcome() {
  <div class="hero">
    <hgroup>
      <h1>"Every objection gets its answer"</h1>
      <p>
        "Tell the town what you think of a draft zoning plan. No answers go out until every paragraph of every letter has been dealt with."
      </p>
    </hgroup>
    <ol class="steps">
      <li><b>"You write a letter"</b>"Only you and the planners can read it."</li>
      <li><b>"Planners answer each point"</b>"Everyone who raises it gets the same answer."</li>
      <li><b>"You get your letter back"</b>"The answers are between your own paragraphs."</li>
    </ol>
  </div>
}

view PlanCard(plan: ShownPlan, has_desk: Bool) {
  <article class="card plan-card">
    <PhaseBadge phase={plan.phase}/>
    <h3><a href="/plans/{plan.id}">{plan.details.title}</a></h3>
    <p class="excerpt">{plan.details.summary}</p>
    <footer class="row">
      <PlanDate plan={plan}/>
      if has_desk {
        <a
          class="button end"
          href="/desk/{plan.id}/letters"
          aria-label="Open the desk for {plan.details.title}"
        >
          "Open the desk"
        </a>
      } else if plan.phase is :open {
        <a class="button end" href="/plans/{plan.id}/write">"Write a letter"</a>
      } else if plan.phase is :published {
        <a class="button end" href="/plans/{plan.id}">"Read the answers"</a>
      }
    </footer>
  </article>
}
