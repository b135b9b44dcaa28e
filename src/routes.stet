// The server's routes.
import server/backend
import server/http
import server/verbs { Verbs }
import ./account
import ./account_mail
import ./board
import ./branches
import ./cases
import ./explanations
import ./filing
import ./home
import ./lines
import ./notices
import ./overview
import ./people
import ./range_log
import ./ranges
import ./reset
import ./returns
import ./review
import ./state { database }
import ./suggestions
import ./trends

// To keep one user from filling the server, add `calls_per_tenant` (`stet doc OVERLOAD`).
pub fn config() -> http.Config {
  http.Config {
    logged_params: ["id", "branch_id"],  // The log shows each mutation's ids.
  }
}

// A file's add_routes serves its queries and mutations.
pub fn add(edit router: backend.Router) {
  account.add_routes(edit router)
  board.add_routes(edit router)
  branches.add_routes(edit router)
  cases.add_routes(edit router)
  explanations.add_routes(edit router)
  filing.add_routes(edit router)
  home.add_routes(edit router)
  lines.add_routes(edit router)
  overview.add_routes(edit router)
  people.add_routes(edit router)
  range_log.add_routes(edit router)
  ranges.add_routes(edit router)
  reset.add_routes(edit router)
  returns.add_routes(edit router)
  review.add_routes(edit router)
  suggestions.add_routes(edit router)
  trends.add_routes(edit router)
  router.read("GET /downloads/:month", board.download)
  backend.add_sign_out(edit router, database)
  router.background(() => account_mail.send_links(database))
  router.background(() => notices.send_queued())
}

// Says who sent each request.
pub fn identify(request: backend.Credentials) -> backend.Identity {
  backend.identify(request, database.members())
}
