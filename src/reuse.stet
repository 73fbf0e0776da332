// The responses that the town has published for its other plans, which planners can use again.
import server/backend { Staff }
import ./access
import ./records { Response }
import ./report
import ./state { State }

// A response as it was published.
pub data Source { plan_id: Text, response_id: Text }
pub data Offer { key source: Source, plan_title: Text, response: Response }

// The most recently published plan comes first, with its responses in its report's order.
export query offers(_: Staff, db: State, plan_id: Text) -> List<Offer> {
  var found = List<Offer>()
  for (_, id) in published_plans(db) {
    if id == plan_id { continue }
    plan_title = access.plan(db, id).details.title
    shown = report.published(db, id) else panic("a published plan has a report")
    for answer in shown.answers {
      if answer.response.outcome is not :plan_stays { continue }
      source = Source { plan_id: id, response_id: answer.id }
      found.push(Offer { source, plan_title, response: answer.response })
    }
  }

  found
}

// Gives when each was published and its id, the latest first.
fn published_plans(db: State) -> List<(Moment, Text)> {
  db.plans.all()
    .to_list()
    .filter_map(((id, plan)) => (try plan.published_at, id))
    .sorted()
    .reversed()
}
