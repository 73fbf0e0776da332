// The server's routes.
import system
import server/backend
import server/http
import ./account
import ./account_mail
import ./answer_mail
import ./copy_rows
import ./covering
import ./desk
import ./letters
import ./people
import ./plans
import ./publishing
import ./report
import ./reset
import ./responses
import ./reuse
import ./state { database }

pub fn config() -> http.Config {
  http.Config {
    logged_params: ["id"],  // That's a plan's or an account's id, which is no secret.
  }
}

// A change to a row names each of its copies and saves each again, so the usual limits would keep
// planners from covering a large one. Only a planner's request gets this far.
const for_rows = http.Options { max_body: 64 << 20, memory: system.no_limit, cpu: 60s }

// A file's add_routes serves its queries and mutations.
pub fn add(edit router: backend.Router) {
  account.add_routes(edit router)

  router.with(for_rows, group => copy_rows.add_routes(edit group))
  covering.add_routes(edit router)
  desk.add_routes(edit router)
  letters.add_routes(edit router)
  people.add_routes(edit router)
  plans.add_routes(edit router)
  publishing.add_routes(edit router)
  report.add_routes(edit router)
  reset.add_routes(edit router)
  responses.add_routes(edit router)
  reuse.add_routes(edit router)
  backend.add_sign_out(edit router, database)
  router.background(() => account_mail.send_codes(database))
  router.background(() => account_mail.send_links(database))
  router.background(() => answer_mail.send_queued())
}

// Says who sent each request.
pub fn identify(request: backend.Credentials) -> backend.Identity {
  backend.identify(request, database.members())
}
