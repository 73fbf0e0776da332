// How a response is shown, to planners, residents and visitors alike.
import text_search
import ../../src/records { Outcome, Response }

pub fn residents_text(count: Int) -> Text { count.with_noun("resident", "residents") }

pub fn mentions(response: Response, search: Str) -> Bool {
  how = if response.outcome is :plan_changes(text) { text } else { "" }
  text_search.contains("{response.title}\n{response.text}\n{how}", search)
}

pub view OutcomeBadge(outcome: Outcome) {
  <ChangeBadge changes_plan={outcome is :plan_changes(_)}/>
}

pub view ChangeBadge(changes_plan: Bool) {
  <span class="badge outcome" class.success={changes_plan}>
    if changes_plan { "Plan changes" } else { "No change" }
  </span>
}

pub view ResponseBody(response: Response) {
  <p class="prose">{response.text}</p>
  if response.outcome is :plan_changes(how) {
    <p class="prose amendment"><b>"What changes: "</b>{how}</p>
  }
}
