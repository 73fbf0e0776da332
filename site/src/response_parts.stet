// How a response is shown, to planners, residents and visitors alike.
import ../../src/records { Outcome, Response }
import ./reading { PlannerLine, PlannerParagraphs }

pub fn residents_text(count: Int) -> Text { count.with_noun("resident", "residents") }

pub view OutcomeBadge(outcome: Outcome) {
  <ChangeBadge changes_plan={outcome is :plan_changes(_)}/>
}

pub view ChangeBadge(changes_plan: Bool) {
  <span class="badge outcome" class.success={changes_plan}>
    if changes_plan { "Plan changes" } else { "No change" }
  </span>
}

pub view ResponseBody(response: Response) {
  <PlannerParagraphs text={response.text}/>
  if response.outcome is :plan_changes(how) {
    <p class="prose amendment"><b>"What changes: "</b><PlannerLine text={how}/></p>
  }
}
