// The server's routes.
import server/backend
import server/http
import ./account
import ./account_mail
import ./barbers
import ./days
import ./imports
import ./invitations
import ./people
import ./phone_book
import ./plans
import ./profiles
import ./reset
import ./shelter
import ./state { database }
import ./turnouts

// To keep one user from filling the server, add `calls_per_tenant` (`stet doc OVERLOAD`).
pub fn config() -> http.Config {
  http.Config {
    // The log shows these for each mutation, so they mustn't be secrets.
    logged_params: ["id", "barber_id"],
  }
}

// A confirmation has the sheet, and each barber's old and new details. With 1,000 barbers and every
// cell at its limit, JSON can make that 13 MB.
const max_import_bytes = 16 << 20

// A file's add_routes serves its queries and mutations.
pub fn add(edit router: backend.Router) {
  account.add_routes(edit router)
  barbers.add_routes(edit router)
  days.add_routes(edit router)
  router.with(http.Options { max_body: max_import_bytes }, group => imports.add_routes(edit group))
  invitations.add_routes(edit router)
  people.add_routes(edit router)
  phone_book.add_routes(edit router)
  plans.add_routes(edit router)
  profiles.add_routes(edit router)
  reset.add_routes(edit router)
  shelter.add_routes(edit router)
  turnouts.add_routes(edit router)
  backend.add_sign_out(edit router, database)
  router.background(() => account_mail.send_links(database))
}

// Says who sent each request.
pub fn identify(request: backend.Credentials) -> backend.Identity {
  backend.identify(request, database.members())
}
