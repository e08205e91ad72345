// The server's routes.
import server/backend
import server/http
import server/members
import ./account
import ./account_mail
import ./goods
import ./haggles
import ./offers
import ./people
import ./rates
import ./requests
import ./reset
import ./state { database }
import ./swaps
import ./trades

// To keep one user from filling the server, add `calls_per_tenant` (`stet doc OVERLOAD`).
pub fn config() -> http.Config {
  http.Config {
    logged_params: ["id"],  // The log shows each mutation's id, even a handover's (see README.md).
  }
}

// A file's add_routes serves its queries and mutations.
pub fn add(edit router: backend.Router) {
  // Either would let one person sign in as another.
  claim never uses members.set_password
  claim never uses members.set_name

  account.add_routes(edit router)
  goods.add_routes(edit router)
  haggles.add_routes(edit router)
  offers.add_routes(edit router)
  people.add_routes(edit router)
  rates.add_routes(edit router)
  requests.add_routes(edit router)
  reset.add_routes(edit router)
  swaps.add_routes(edit router)
  trades.add_routes(edit router)
  backend.add_sign_out(edit router, database)
  router.background(() => account_mail.send_links(database))
}

// Says who sent each request.
pub fn identify(request: backend.Credentials) -> backend.Identity {
  backend.identify(request, database.members())
}
