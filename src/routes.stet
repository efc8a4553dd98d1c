// The server's routes.
import server/backend
import server/http
import ./account
import ./account_mail
import ./families
import ./matching
import ./people
import ./photos
import ./placing
import ./removing
import ./reset
import ./roster
import ./sample
import ./school
import ./spreads
import ./state { database }
import ./swapping

// To keep one user from filling the server, add `calls_per_tenant` (`stet doc OVERLOAD`).
pub fn config() -> http.Config {
  http.Config {
    logged_params: ["id"],  // The log shows each mutation's id, so it mustn't be a secret.
  }
}

// A file's add_routes serves its queries and mutations.
pub fn add(edit router: backend.Router) {
  account.add_routes(edit router)
  families.add_routes(edit router)
  matching.add_routes(edit router)
  people.add_routes(edit router)
  photos.add_routes(edit router)
  placing.add_routes(edit router)
  removing.add_routes(edit router)
  reset.add_routes(edit router)
  roster.add_routes(edit router)
  sample.add_routes(edit router)
  school.add_routes(edit router)
  spreads.add_routes(edit router)
  swapping.add_routes(edit router)
  backend.add_sign_out(edit router, database)
  router.background(() => account_mail.send_links(database))
}

// Says who sent each request.
pub fn identify(request: backend.Credentials) -> backend.Identity {
  backend.identify(request, database.members())
}
