// The server's routes.
import server/backend
import server/http
import ./account
import ./account_mail
import ./ballots
import ./limits
import ./needs
import ./notices
import ./opening
import ./people
import ./reset
import ./results
import ./roll
import ./short_days
import ./shortages
import ./state { database }
import ./votes

// To keep one user from filling the server, add `calls_per_tenant`.
pub fn config() -> http.Config {
  http.Config {
    logged_params: ["id"],  // The log shows each mutation's id, so it mustn't be a secret.
  }
}

// A file's add_routes serves its queries and mutations.
pub fn add(edit router: backend.Router) {
  account.add_routes(edit router)
  ballots.add_routes(edit router)
  limits.add_routes(edit router)
  needs.add_routes(edit router)
  opening.add_routes(edit router)
  people.add_routes(edit router)
  reset.add_routes(edit router)
  results.add_routes(edit router)
  roll.add_routes(edit router)
  short_days.add_routes(edit router)
  shortages.add_routes(edit router)
  votes.add_routes(edit router)
  backend.add_sign_out(edit router, database)
  router.background(() => account_mail.send_links(database))
  router.background(() => notices.send_queued())
}

// Says who sent each request.
pub fn identify(request: backend.Credentials) -> backend.Identity {
  backend.identify(request, database.members())
}
