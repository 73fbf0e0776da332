// Who may see and do what. Queries and mutations ask these functions, and don't test the user
// themselves. An export that takes `Staff` is only for planners.
import calls
import server/backend { Staff }
import ./roles { Role }

pub fn check_is_lead(staff: Staff) {
  if staff.role < Role.lead.rank() { fail calls.forbidden("Only a lead planner can do that.") }
}
