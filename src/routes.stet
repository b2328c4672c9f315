// The server's routes.
import server/backend
import server/http
import ./account
import ./account_mail
import ./consenting
import ./customers
import ./declining
import ./drafting
import ./editions
import ./new_deadlines
import ./notices
import ./outbox
import ./people
import ./previews
import ./publishing
import ./reminders
import ./reset
import ./state { database }

// To keep one user from filling the server, add `calls_per_tenant`.
pub fn config() -> http.Config {
  http.Config {
    logged_params: ["id"],  // The log shows each mutation's id, so it mustn't be a secret.
  }
}

// A file's add_routes serves its queries and mutations.
pub fn add(edit router: backend.Router) {
  account.add_routes(edit router)
  consenting.add_routes(edit router)
  customers.add_routes(edit router)
  declining.add_routes(edit router)
  drafting.add_routes(edit router)
  editions.add_routes(edit router)
  new_deadlines.add_routes(edit router)
  notices.add_routes(edit router)
  people.add_routes(edit router)
  previews.add_routes(edit router)
  publishing.add_routes(edit router)
  reset.add_routes(edit router)
  backend.add_sign_out(edit router, database)
  router.background(() => account_mail.send_codes(database))
  router.background(() => account_mail.send_links(database))
  router.background(() => outbox.send_all())
  router.background(() => reminders.send_on_time())
}

// Says who sent each request.
pub fn identify(request: backend.Credentials) -> backend.Identity {
  backend.identify(request, database.members())
}
