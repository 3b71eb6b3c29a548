// The server's routes.
import server/backend
import server/http
import ./account
import ./account_mail
import ./closing
import ./correction
import ./deal_page
import ./deal_sheet
import ./deals
import ./notices
import ./pair_history
import ./pay_runs
import ./people
import ./points
import ./reset
import ./rounds
import ./run_sheet
import ./state { database }
import ./stranded
import ./waiting

// To keep one user from filling the server, add `calls_per_tenant` (`stet doc OVERLOAD`).
pub fn config() -> http.Config {
  http.Config {
    logged_params: ["id"],  // The log shows each mutation's id, so it mustn't be a secret.
  }
}

// A file's add_routes serves its queries and mutations.
pub fn add(edit router: backend.Router) {
  account.add_routes(edit router)
  closing.add_routes(edit router)
  correction.add_routes(edit router)
  deal_page.add_routes(edit router)
  deals.add_routes(edit router)
  pair_history.add_routes(edit router)
  pay_runs.add_routes(edit router)
  people.add_routes(edit router)
  points.add_routes(edit router)
  reset.add_routes(edit router)
  rounds.add_routes(edit router)
  stranded.add_routes(edit router)
  waiting.add_routes(edit router)
  deal_sheet.add_download(edit router)
  run_sheet.add_download(edit router)
  backend.add_sign_out(edit router, database)
  router.background(() => account_mail.send_links(database))
  router.background(() => notices.send_all())
}

// Says who sent each request.
pub fn identify(request: backend.Credentials) -> backend.Identity {
  backend.identify(request, database.members())
}
