// The server's routes.
import server/backend
import server/http
import ./account
import ./account_mail
import ./board
import ./comments
import ./decisions
import ./merges
import ./people
import ./reminder_mail
import ./reminders
import ./requests
import ./reset
import ./similar
import ./state { database }
import ./votes

// To keep one user from filling the server, add `calls_per_tenant` (`stet doc OVERLOAD`).
pub fn config() -> http.Config {
  http.Config {
    max_body: 64 << 10,     // The largest call is a rewording, which can take 50 KB.
    logged_params: ["id"],  // The log shows each mutation's id, so it mustn't be a secret.
  }
}

// A file's add_routes serves its queries and mutations.
pub fn add(edit router: backend.Router) {
  account.add_routes(edit router)
  board.add_routes(edit router)
  comments.add_routes(edit router)
  decisions.add_routes(edit router)
  merges.add_routes(edit router)
  people.add_routes(edit router)
  reminders.add_routes(edit router)
  requests.add_routes(edit router)
  reset.add_routes(edit router)
  similar.add_routes(edit router)
  votes.add_routes(edit router)
  backend.add_sign_out(edit router, database)
  router.background(() => account_mail.send_codes(database))
  router.background(() => account_mail.send_links(database))
  reminder_mail.add_jobs(edit router)
}

// Says who sent each request.
pub fn identify(request: backend.Credentials) -> backend.Identity {
  backend.identify(request, database.members())
}
