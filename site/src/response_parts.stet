// How a response is shown, to planners, residents and visitors alike.
import ../../src/records { Outcome, Response }

pub fn residents_text(count: Int) -> Text { count.with_noun("resident", "residents") }

pub view OutcomeBadge(outcome: Outcome) {
  match outcome {
    :plan_changes(_) => <span class="badge success outcome">"Plan changes"</span>
    :plan_stays => <span class="badge outcome">"No change"</span>
  }
}

pub view ResponseBody(response: Response) {
  <p class="prose">{response.text}</p>
  if response.outcome is :plan_changes(how) {
    <p class="prose amendment"><b>"What changes: "</b>{how}</p>
  }
}
