// The server's routes.
import system
import server/backend
import server/http
import ./account
import ./account_mail
import ./debrief
import ./drill_file
import ./drills
import ./overview
import ./people
import ./plan_steps
import ./plans
import ./reports
import ./reset
import ./state { database }
import ./trends

// To keep one user from filling the server, add `calls_per_tenant` (`stet doc OVERLOAD`).
pub fn config() -> http.Config {
  http.Config {
    logged_params: ["id"],  // The log shows each mutation's id, so it mustn't be a secret.
  }
}

// A file's add_routes serves its queries and mutations.
pub fn add(edit router: backend.Router) {
  account.add_routes(edit router)
  debrief.add_routes(edit router)

  // A plan's file has all of its drills, so it's only limited by the server's memory.
  router.with(http.Options { memory: system.no_limit }, group => drill_file.add_routes(edit group))
  drills.add_routes(edit router)
  overview.add_routes(edit router)
  people.add_routes(edit router)
  plan_steps.add_routes(edit router)
  plans.add_routes(edit router)
  reports.add_routes(edit router)
  reset.add_routes(edit router)
  trends.add_routes(edit router)
  backend.add_sign_out(edit router, database)
  router.background(() => account_mail.send_links(database))
}

// Says who sent each request.
pub fn identify(request: backend.Credentials) -> backend.Identity {
  backend.identify(request, database.members())
}
