// The server's routes.
import server/backend
import server/http
import ./account
import ./account_mail
import ./alone
import ./appeals
import ./classes
import ./emails
import ./people
import ./quizzes
import ./reset
import ./results
import ./rulings
import ./running
import ./state { database }
import ./studying
import ./taking
import ./teams
import ./together
import ./writing

// To keep one user from filling the server, add `calls_per_tenant` (`stet doc OVERLOAD`).
pub fn config() -> http.Config {
  http.Config {
    // The log shows each mutation's id, so it mustn't be a secret.
    logged_params: ["id", "class_id", "quiz_id"],
  }
}

// A file's add_routes serves its queries and mutations.
pub fn add(edit router: backend.Router) {
  account.add_routes(edit router)
  alone.add_routes(edit router)
  appeals.add_routes(edit router)
  classes.add_routes(edit router)
  emails.add_routes(edit router)
  people.add_routes(edit router)
  quizzes.add_routes(edit router)
  reset.add_routes(edit router)
  results.add_routes(edit router)
  rulings.add_routes(edit router)
  running.add_routes(edit router)
  studying.add_routes(edit router)
  taking.add_routes(edit router)
  teams.add_routes(edit router)
  together.add_routes(edit router)
  writing.add_routes(edit router)
  backend.add_sign_out(edit router, database)
  router.background(() => account_mail.send_codes(database))
  router.background(() => account_mail.send_links(database))
}

// Says who sent each request.
pub fn identify(request: backend.Credentials) -> backend.Identity {
  backend.identify(request, database.members())
}
