// The server's routes.
import server/backend
import server/http
import ./account
import ./account_mail
import ./board
import ./crew
import ./history
import ./jobs
import ./nights
import ./people
import ./reset
import ./send_home
import ./stations
import ./work
import ./state { database }

// To keep one user from filling the server, add `calls_per_tenant` (`stet doc OVERLOAD`).
pub fn config() -> http.Config {
  http.Config {
    logged_params: ["id"],  // The log shows each mutation's id, so it mustn't be a secret.
  }
}

// A file's add_routes serves its queries and mutations.
pub fn add(edit router: backend.Router) {
  account.add_routes(edit router)
  board.add_routes(edit router)
  crew.add_routes(edit router)
  history.add_routes(edit router)
  jobs.add_routes(edit router)
  nights.add_routes(edit router)
  people.add_routes(edit router)
  reset.add_routes(edit router)
  send_home.add_routes(edit router)
  stations.add_routes(edit router)
  work.add_routes(edit router)
  backend.add_sign_out(edit router, database)
  router.background(() => account_mail.send_links(database))
}

// Says who sent each request.
pub fn identify(request: backend.Credentials) -> backend.Identity {
  backend.identify(request, database.members())
}
