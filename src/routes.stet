// The server's routes.
import server/backend
import server/http
import ./account
import ./account_mail
import ./colleagues
import ./history
import ./holdings
import ./imports
import ./items
import ./last_days
import ./leavers
import ./offer_mail
import ./offers
import ./people
import ./register_export
import ./reset
import ./state { database }

pub fn config() -> http.Config {
  http.Config {
    logged_params: ["id"],  // The log shows each mutation's id, so it mustn't be a secret.
  }
}

// A file's add_routes serves its queries and mutations.
pub fn add(edit router: backend.Router) {
  account.add_routes(edit router)
  colleagues.add_routes(edit router)
  history.add_routes(edit router)
  holdings.add_routes(edit router)
  imports.add_routes(edit router)
  items.add_routes(edit router)
  last_days.add_routes(edit router)
  leavers.add_routes(edit router)
  offers.add_routes(edit router)
  people.add_routes(edit router)
  reset.add_routes(edit router)
  register_export.add_download(edit router)
  backend.add_sign_out(edit router, database)
  router.background(() => account_mail.send_links(database))
  offer_mail.add_senders(edit router)
}

// Says who sent each request.
pub fn identify(request: backend.Credentials) -> backend.Identity {
  backend.identify(request, database.members())
}
