// The server's routes.
import server/backend
import server/http
import ./account
import ./account_mail
import ./acknowledgments
import ./alerts
import ./board
import ./desk
import ./forecasts
import ./gauges
import ./history
import ./landmarks
import ./people
import ./phone_calls
import ./phones
import ./readings
import ./reports
import ./reset
import ./state { database }
import ./team
import ./villages
import ./warnings

// To keep one user from filling the server, add `calls_per_tenant` (`stet doc OVERLOAD`).
pub fn config() -> http.Config {
  http.Config {
    logged_params: ["id"],  // The log shows each mutation's id, so it mustn't be a secret.
  }
}

// A file's add_routes serves its queries and mutations.
pub fn add(edit router: backend.Router) {
  account.add_routes(edit router)
  acknowledgments.add_routes(edit router)
  board.add_routes(edit router)
  desk.add_routes(edit router)
  forecasts.add_routes(edit router)
  gauges.add_routes(edit router)
  history.add_routes(edit router)
  landmarks.add_routes(edit router)
  people.add_routes(edit router)
  phone_calls.add_routes(edit router)
  phones.add_routes(edit router)
  readings.add_routes(edit router)
  reports.add_routes(edit router)
  reset.add_routes(edit router)
  team.add_routes(edit router)
  villages.add_routes(edit router)
  warnings.add_routes(edit router)
  backend.add_sign_out(edit router, database)
  router.background(() => account_mail.send_codes(database))
  router.background(() => account_mail.send_links(database))
  router.background(() => alerts.send_all())
}

// Says who sent each request.
pub fn identify(request: backend.Credentials) -> backend.Identity {
  backend.identify(request, database.members())
}
