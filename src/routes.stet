// The server's routes.
import server/backend
import server/http
import ./account
import ./account_mail
import ./awards
import ./ballots
import ./desk
import ./people
import ./publishing
import ./reminder_mail
import ./reminders
import ./reset
import ./results
import ./rounds
import ./state { database }
import ./withdrawing

pub fn config() -> http.Config {
  http.Config {
    logged_params: ["id"],  // The log shows each mutation's id, so it mustn't be a secret.
  }
}

// A file's add_routes serves its queries and mutations.
pub fn add(edit router: backend.Router) {
  account.add_routes(edit router)
  awards.add_routes(edit router)
  ballots.add_routes(edit router)
  desk.add_routes(edit router)
  people.add_routes(edit router)
  publishing.add_routes(edit router)
  reminders.add_routes(edit router)
  reset.add_routes(edit router)
  results.add_routes(edit router)
  rounds.add_routes(edit router)
  withdrawing.add_routes(edit router)
  backend.add_sign_out(edit router, database)
  router.background(() => account_mail.send_links(database))
  router.background(() => reminder_mail.send_letters())
}

// Says who sent each request.
pub fn identify(request: backend.Credentials) -> backend.Identity {
  backend.identify(request, database.members())
}
