// The server's routes, and its background work.
import server/backend
import server/http
import ./account
import ./account_mail
import ./activity
import ./board
import ./death_mail
import ./flags
import ./mail_rounds
import ./masthead
import ./people
import ./recoveries
import ./recovery_mail
import ./reports
import ./reset
import ./saved
import ./state { database }
import ./strikes
import ./takedowns
import ./tips
import ./warnings

pub fn config() -> http.Config {
  http.Config {
    logged_params: ["id"],  // The log shows each mutation's id, so it mustn't be a secret.
  }
}

// Serves each file's queries and mutations, and starts the work that goes on in the background.
pub fn add(edit router: backend.Router) {
  account.add_routes(edit router)
  activity.add_routes(edit router)
  board.add_routes(edit router)
  flags.add_routes(edit router)
  masthead.add_routes(edit router)
  people.add_routes(edit router)
  recoveries.add_routes(edit router)
  reports.add_routes(edit router)
  reset.add_routes(edit router)
  saved.add_routes(edit router)
  strikes.add_routes(edit router)
  takedowns.add_routes(edit router)
  tips.add_routes(edit router)
  warnings.add_routes(edit router)
  backend.add_sign_out(edit router, database)
  router.background(() => account_mail.send_codes(database))
  router.background(() => account_mail.send_links(database))
  router.background(() => mail_rounds.run())
  router.background(() => death_mail.send_queued())
  router.background(() => recovery_mail.send_queued())
}

// Says who sent each request.
pub fn identify(request: backend.Credentials) -> backend.Identity {
  backend.identify(request, database.members())
}
