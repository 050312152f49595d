// The server's routes.
import server/backend
import server/http
import server/verbs { Verbs }
import ./account
import ./account_mail
import ./activity
import ./audits
import ./comparison
import ./merging
import ./notebook
import ./pairing
import ./people
import ./report
import ./reset
import ./rounds
import ./screenshots
import ./sections
import ./state { database }

// To keep one user from filling the server, add `calls_per_tenant` (`stet doc OVERLOAD`).
pub fn config() -> http.Config {
  http.Config {
    logged_params: ["id"],  // The log shows each mutation's id, so it mustn't be a secret.
  }
}

// A file's add_routes serves its queries and mutations.
pub fn add(edit router: backend.Router) {
  account.add_routes(edit router)
  activity.add_routes(edit router)
  audits.add_routes(edit router)
  comparison.add_routes(edit router)
  merging.add_routes(edit router)
  notebook.add_routes(edit router)
  pairing.add_routes(edit router)
  people.add_routes(edit router)
  reset.add_routes(edit router)
  rounds.add_routes(edit router)
  screenshots.add_routes(edit router)
  sections.add_routes(edit router)
  router.read("GET /reports/:id", report.download_findings)
  router.read("GET /reports/:id/barriers", report.download_barriers)
  router.stream("GET /screenshots/:round_id/:author_id/:number", screenshots.send)
  backend.add_sign_out(edit router, database)
  router.background(() => account_mail.send_links(database))
}

// Says who sent each request.
pub fn identify(request: backend.Credentials) -> backend.Identity {
  backend.identify(request, database.members())
}
