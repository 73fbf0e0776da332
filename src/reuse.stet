// The responses that the town has published for its other plans, which planners can use again.
import calls
import server/backend { Staff, Tx }
import ./access
import ./records { Response }
import ./report
import ./responses
import ./state { State }
import ./tally

// A response as it was published.
pub data Source { plan_id: Text, response_id: Text }
pub data Offer { key source: Source, plan_title: Text, response: Response }

// The most recently published plan comes first, with its responses in its report's order.
export query offers(_: Staff, db: State, plan_id: Text) -> List<Offer> {
  var found = List<Offer>()
  for (_, id) in published_plans(db) {
    if id == plan_id { continue }
    plan_title = access.plan(db, id).details.title
    shown = report.published(db, id) else panic("a published plan has a report")
    for answer in shown.answers {
      if answer.response.outcome is not :plan_stays { continue }
      source = Source { plan_id: id, response_id: answer.id }
      found.push(Offer { source, plan_title, response: answer.response })
    }
  }

  found
}

// Gives when each was published and its id, the latest first.
fn published_plans(db: State) -> List<(Moment, Text)> {
  db.plans.all()
    .to_list()
    .filter_map(((id, plan)) => (try plan.published_at, id))
    .sorted()
    .reversed()
}

// Gives the id of this plan's response that says what `source` does, and adds one if there's none.
// The words come from what was published, and never from the request.
pub fn adopt(staff: Staff, edit db: State, edit tx: Tx, plan_id: Str, source: Source) -> Text {
  access.unpublished_plan(db, plan_id)
  published = offered(db, source)
  namesakes = responses.with_title(db, staff, plan_id, published.title)
  if namesakes.is_empty() {
    return responses.create(staff, edit db, edit tx, plan_id, published)
  }

  same = namesakes.first_where(
    it => it.response.text == published.text and it.response.outcome is :plan_stays
  )
  same?.id else fail calls.invalid(
    "That title is taken. This plan already has a different response called “{namesakes[0].response.title}”."
  )
}

fn offered(db: State, source: Source) -> Response {
  Source { plan_id, response_id } = source
  if access.published_responses(db, plan_id) is some(published)
      and published.first_where(it => it.0 == response_id) is some((_, saved))
      and saved.response.outcome is :plan_stays
      and tally.residents_who_raised(db, plan_id, response_id).size > 0 {
    return saved.response
  }

  fail calls.invalid("Only a published response that left its plan unchanged can be reused.")
}
