// The server's routes.
import server/backend
import server/http
import ./account
import ./account_mail
import ./equipment
import ./inspections
import ./logbook
import ./moves
import ./people
import ./repairs
import ./reset
import ./results
import ./returns
import ./season_logbook
import ./season_standings
import ./seasons
import ./standings
import ./state { database }
import ./time_zone

pub fn config() -> http.Config {
  http.Config {
    logged_params: ["id"],  // The log shows each mutation's id, so it mustn't be a secret.
  }
}

// A file's add_routes serves its queries and mutations.
pub fn add(edit router: backend.Router) {
  account.add_routes(edit router)
  equipment.add_routes(edit router)
  inspections.add_routes(edit router)
  logbook.add_routes(edit router)
  moves.add_routes(edit router)
  people.add_routes(edit router)
  repairs.add_routes(edit router)
  reset.add_routes(edit router)
  results.add_routes(edit router)
  returns.add_routes(edit router)
  season_logbook.add_routes(edit router)
  season_standings.add_routes(edit router)
  seasons.add_routes(edit router)
  standings.add_routes(edit router)
  time_zone.add_routes(edit router)
  backend.add_sign_out(edit router, database)
  router.background(() => account_mail.send_links(database))
}

// Says who sent each request.
pub fn identify(request: backend.Credentials) -> backend.Identity {
  backend.identify(request, database.members())
}
