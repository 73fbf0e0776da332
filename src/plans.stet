// The plans that the town consults on. Anyone may read them.
import calls { Edit }
import time
import server/backend { Now, Staff, Tx }
import ./access
import ./phases { Phase }
import ./records { Plan, PlanDetails }
import ./state { State }

pub data ShownPlan { key id: Text, details: PlanDetails, phase: Phase, published_at: Moment? }

// Gives the newest plans first.
export query list(db: State, now: Now) -> List<ShownPlan> by anyone {
  db.plans.all().reversed().map(row => shown(row.key(), row.value(), now))
}

export query one(db: State, now: Now, id: Text) -> ShownPlan by anyone {
  shown(id, access.plan(db, id), now)
}

export mutation add(staff: Staff, edit db: State, edit tx: Tx, details: PlanDetails) -> Text {
  access.check_is_lead(staff)
  check_not_past(details.last_day, tx.now)
  id = tx.new_id()
  db.plans.insert(id, Plan { details })
  id
}

export mutation update(
  staff: Staff,
  edit db: State,
  now: Now,
  id: Text,
  change: Edit<PlanDetails>,
) -> PlanDetails {
  access.check_is_lead(staff)
  saved = access.unpublished_plan(db, id).details
  details = change.over(saved)
  if details.last_day != saved.last_day { check_not_past(details.last_day, now) }
  db.plans.put(id, Plan { details })
  details
}

fn check_not_past(last_day: time.Date, now: Moment) {
  if last_day < phases.today(now) {
    fail calls.invalid("That day has passed. Choose today or a later day.", field: "last_day")
  }
}

fn shown(id: Str, plan: Plan, now: Moment) -> ShownPlan {
  Plan { details, published_at } = plan
  ShownPlan { id, details, phase: phases.phase_of(plan, now), published_at }
}
