// The server's routes.
import server/backend
import server/http
import ./account
import ./account_mail
import ./availability
import ./board
import ./call_list
import ./customers
import ./department
import ./fleet
import ./lending
import ./lookup
import ./people
import ./reserving
import ./reset
import ./standby_lookup
import ./standing_by
import ./state { database }
import ./trading

pub fn config() -> http.Config {
  http.Config {
    logged_params: ["id"],  // The log shows each mutation's id, so it mustn't be a secret.
  }
}

// A file's add_routes serves its queries and mutations.
pub fn add(edit router: backend.Router) {
  account.add_routes(edit router)
  availability.add_routes(edit router)
  board.add_routes(edit router)
  call_list.add_routes(edit router)
  customers.add_routes(edit router)
  department.add_routes(edit router)
  fleet.add_routes(edit router)
  lending.add_routes(edit router)
  lookup.add_routes(edit router)
  people.add_routes(edit router)
  reserving.add_routes(edit router)
  reset.add_routes(edit router)
  standby_lookup.add_routes(edit router)
  standing_by.add_routes(edit router)
  trading.add_routes(edit router)
  backend.add_sign_out(edit router, database)
  router.background(() => account_mail.send_links(database))
}

// Says who sent each request.
pub fn identify(request: backend.Credentials) -> backend.Identity {
  backend.identify(request, database.members())
}
