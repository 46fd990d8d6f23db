// The server's routes.
import server/backend
import server/http
import /share/import_limits
import ./account
import ./account_mail

import ./listing
import ./register
import ./team
import ./signing_on
import ./items
import ./reviews
import ./history
import ./revisions
import ./retiring
import ./desk
import ./matrix
import ./evidence
import ./importing
import ./people
import ./reset
import ./state { database }

// To keep one user from filling the server, add `calls_per_tenant` (`stet doc OVERLOAD`).
pub fn config() -> http.Config {
  http.Config {
    logged_params: ["id"],  // The log shows each mutation's id, so it mustn't be a secret.
  }
}

// A file's add_routes serves its queries and mutations.
pub fn add(edit router: backend.Router) {
  account.add_routes(edit router)

  listing.add_routes(edit router)
  register.add_routes(edit router)
  team.add_routes(edit router)
  signing_on.add_routes(edit router)
  items.add_routes(edit router)
  reviews.add_routes(edit router)
  history.add_routes(edit router)
  revisions.add_routes(edit router)
  retiring.add_routes(edit router)
  desk.add_routes(edit router)
  matrix.add_routes(edit router)
  evidence.add_routes(edit router)

  // Confirming sends the file and its preview, which also has the values that would be replaced.
  router.with(http.Options { max_body: 10 * import_limits.max_bytes }, group => {
    importing.add_routes(edit group)
  })

  people.add_routes(edit router)
  reset.add_routes(edit router)
  backend.add_sign_out(edit router, database)
  router.background(() => account_mail.send_links(database))
}

// Says who sent each request.
pub fn identify(request: backend.Credentials) -> backend.Identity {
  backend.identify(request, database.members())
}
