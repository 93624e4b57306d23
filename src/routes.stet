// The server's routes.
import server/backend
import server/http
import ./account
import ./account_mail
import ./flags
import ./member_page
import ./moderation
import ./overview
import ./people
import ./posts
import ./reset
import ./rulings
import ./state { database }
import ./suspensions
import ./sweeps
import ./topics

// To keep one user from filling the server, add `calls_per_tenant` (`stet doc OVERLOAD`).
pub fn config() -> http.Config {
  http.Config {
    logged_params: ["id"],  // The log shows each mutation's id, so it mustn't be a secret.
  }
}

// A file's add_routes serves its queries and mutations.
pub fn add(edit router: backend.Router) {
  account.add_routes(edit router)
  flags.add_routes(edit router)
  member_page.add_routes(edit router)
  moderation.add_routes(edit router)
  overview.add_routes(edit router)
  people.add_routes(edit router)
  posts.add_routes(edit router)
  reset.add_routes(edit router)
  rulings.add_routes(edit router)
  suspensions.add_routes(edit router)
  sweeps.add_routes(edit router)
  topics.add_routes(edit router)
  backend.add_sign_out(edit router, database)
  router.background(() => account_mail.send_codes(database))
  router.background(() => account_mail.send_links(database))
}

// Says who sent each request.
pub fn identify(request: backend.Credentials) -> backend.Identity {
  backend.identify(request, database.members())
}
