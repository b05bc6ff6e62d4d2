// The server's routes.
import server/backend
import server/http
import ./account
import ./account_mail
import ./fair
import ./judging
import ./lookalikes
import ./overview
import ./panel
import ./people
import ./project_team
import ./projects
import ./reset
import ./results
import ./stand_ins
import ./state { database }
import ./timetable
import ./visits

// To keep one user from filling the server, add `calls_per_tenant` (`stet doc OVERLOAD`).
pub fn config() -> http.Config {
  http.Config {
    logged_params: ["id"],  // The log shows each mutation's id, so it mustn't be a secret.
  }
}

// A file's add_routes serves its queries and mutations.
pub fn add(edit router: backend.Router) {
  account.add_routes(edit router)
  fair.add_routes(edit router)
  judging.add_routes(edit router)
  lookalikes.add_routes(edit router)
  overview.add_routes(edit router)
  panel.add_routes(edit router)
  people.add_routes(edit router)
  project_team.add_routes(edit router)
  projects.add_routes(edit router)
  reset.add_routes(edit router)
  results.add_routes(edit router)
  stand_ins.add_routes(edit router)
  timetable.add_routes(edit router)
  visits.add_routes(edit router)
  backend.add_sign_out(edit router, database)
  router.background(() => account_mail.send_codes(database))
  router.background(() => account_mail.send_links(database))
}

// Says who sent each request.
pub fn identify(request: backend.Credentials) -> backend.Identity {
  backend.identify(request, database.members())
}
