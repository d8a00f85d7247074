// The server's routes.
import server/backend
import server/http
import ./account
import ./account_mail
import ./announcement_mail
import ./answers
import ./board
import ./building
import ./note_mail
import ./notes
import ./people
import ./replies
import ./reply_mail
import ./reset
import ./residents
import ./state { database }
import ./threads
import ./unread

// To keep one user from filling the server, add `calls_per_tenant` (`stet doc OVERLOAD`).
pub fn config() -> http.Config {
  http.Config {
    logged_params: ["id"],  // The log shows each mutation's id, so it mustn't be a secret.
  }
}

// A file's add_routes serves its queries and mutations.
pub fn add(edit router: backend.Router) {
  account.add_routes(edit router)
  answers.add_routes(edit router)
  board.add_routes(edit router)
  building.add_routes(edit router)
  note_mail.add_routes(edit router)
  notes.add_routes(edit router)
  people.add_routes(edit router)
  replies.add_routes(edit router)
  reset.add_routes(edit router)
  residents.add_routes(edit router)
  threads.add_routes(edit router)
  unread.add_routes(edit router)
  backend.add_sign_out(edit router, database)
  router.background(() => account_mail.send_codes(database))
  router.background(() => account_mail.send_links(database))
  router.background(() => announcement_mail.send_all())
  router.background(() => reply_mail.send_all())
}

// Says who sent each request.
pub fn identify(request: backend.Credentials) -> backend.Identity {
  backend.identify(request, database.members())
}
