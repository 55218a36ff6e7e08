// The server's routes.
import server/backend
import server/http
import server/verbs { Verbs }
import ./account
import ./account_mail
import ./awards
import ./closings
import ./letters
import ./matching
import ./more_lines
import ./notes
import ./overview
import ./people
import ./report
import ./reset
import ./review
import ./samples
import ./spreadsheet
import ./state { database }

// To keep one user from filling the server, add `calls_per_tenant` (`stet doc OVERLOAD`).
pub fn config() -> http.Config {
  http.Config {
    logged_params: ["id"],  // The log shows each mutation's id, so it mustn't be a secret.
  }
}

// A file's add_routes serves its queries and mutations.
pub fn add(edit router: backend.Router) {
  account.add_routes(edit router)
  awards.add_routes(edit router)
  closings.add_routes(edit router)
  letters.add_routes(edit router)
  matching.add_routes(edit router)
  more_lines.add_routes(edit router)
  notes.add_routes(edit router)
  overview.add_routes(edit router)
  people.add_routes(edit router)
  report.add_routes(edit router)
  reset.add_routes(edit router)
  review.add_routes(edit router)
  samples.add_routes(edit router)
  router.read("GET /desk/grants.csv", spreadsheet.download)
  backend.add_sign_out(edit router, database)
  router.background(() => account_mail.send_codes(database))
  router.background(() => account_mail.send_links(database))
}

// Says who sent each request.
pub fn identify(request: backend.Credentials) -> backend.Identity {
  backend.identify(request, database.members())
}
