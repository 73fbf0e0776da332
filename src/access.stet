// Who may see and do what. Queries and mutations ask these functions, and don't test the user
// themselves. An export that takes `Staff` is only for planners.
import calls
import server/backend { Staff }
import ./records { Plan }
import ./roles { Role }
import ./state { State }

pub fn check_is_lead(staff: Staff) {
  if staff.role < Role.lead.rank() { fail calls.forbidden("Only a lead planner can do that.") }
}

// ## Plans

pub fn plan(db: State, id: Str) -> Plan {
  db.plans.get(id) else fail calls.not_found("There's no such plan.")
}

// Every change to a plan, or to what belongs to it, begins here.
pub fn unpublished_plan(db: State, id: Str) -> ignorable Plan {
  found = plan(db, id)
  if found.published_at is not none {
    fail calls.invalid("The answers for this plan have been published, so nothing can change now.")
  }

  found
}
