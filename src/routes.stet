// The server's routes.
import server/backend
import server/http
import ./account
import ./account_mail
import ./apart
import ./away
import ./circles
import ./courses
import ./dinners
import ./guests
import ./history
import ./hosts
import ./people
import ./pins
import ./reset
import ./seats
import ./state { database }
import ./tables

// To keep one user from filling the server, add `calls_per_tenant` (`stet doc OVERLOAD`).
pub fn config() -> http.Config {
  http.Config {
    // The largest call, a full list of guests, is under 50 KB. Reading a seating is quadratic.
    max_body: 128 << 10,
    logged_params: ["id"],  // The log shows each mutation's id, so it mustn't be a secret.
  }
}

// A file's add_routes serves its queries and mutations.
pub fn add(edit router: backend.Router) {
  account.add_routes(edit router)
  apart.add_routes(edit router)
  away.add_routes(edit router)
  circles.add_routes(edit router)
  courses.add_routes(edit router)
  dinners.add_routes(edit router)
  guests.add_routes(edit router)
  history.add_routes(edit router)
  hosts.add_routes(edit router)
  people.add_routes(edit router)
  pins.add_routes(edit router)
  reset.add_routes(edit router)
  seats.add_routes(edit router)
  tables.add_routes(edit router)
  backend.add_sign_out(edit router, database)
  router.background(() => account_mail.send_codes(database))
  router.background(() => account_mail.send_links(database))
}

// Says who sent each request.
pub fn identify(request: backend.Credentials) -> backend.Identity {
  backend.identify(request, database.members())
}
