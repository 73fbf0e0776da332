// Goes around the screens where planners work on one plan.
import router
import widgets/tabs
import ../../src/desk
import ../../src/plans
import ../../src/tally { Totals }
import ./layout { Layout }
import ./plan_parts { PhaseBadge, PlanDate }

table DeskTab | label: Str {
  letters     | "Letters"
  uncovered   | "Uncovered"
  responses   | "Responses"
  publish     | "Publish"
}

pub view DeskLayout(plan_id: Text, children: view()) at "/desk/{plan_id}" in Layout {
  live plan = await Server.plans.one(plan_id)
  live totals = await Server.desk.totals(plan_id)
  live selected = DeskTab.from_name(router.segments().get(2) else "") else :letters

  <title>"Desk: {@plan.details.title}"</title>
  <header>
    <div class="stack plan-heading">
      <h1>{@plan.details.title}</h1>
      <div class="row">
        <PhaseBadge phase={@plan.phase}/>
        <PlanDate plan={@plan}/>
        <a href="/plans/{plan_id}">"Public page"</a>
      </div>
    </div>
    <Progress totals={@totals}/>
  </header>
  <div>
    <tabs.Tabs
      id="desk"
      aria-label="Desk"
      items={DeskTab.all}
      selected={@selected}
      on.select={router.push("/desk/{plan_id}/{value.name}")}
    >
      view label(item) {
        {item.label}
        if item == :uncovered and @totals.uncovered > 0 {
          " "
          <span class="badge warning">{@totals.uncovered}</span>
        }
      }
    </tabs.Tabs>
    <tabs.Panel id="desk" class="stack desk-panel">children()</tabs.Panel>
  </div>
}

view Progress(totals: Totals) {
  live covered = totals.paragraphs - totals.uncovered

  <div class="desk-progress">
    <p><b>"{@covered} of {totals.paragraphs}"</b>" paragraphs covered"</p>
    <progress
      aria-label="Paragraphs covered"
      value={@covered}
      max={max(totals.paragraphs, 1)}
    ></progress>
    <small class="muted">
      "{totals.letters.with_noun("letter", "letters")} from {totals.residents.with_noun("resident", "residents")}"
    </small>
  </div>
}
