// The server's routes.
import server/backend
import server/http
import ./account
import ./account_mail
import ./buyers
import ./desk
import ./drawing
import ./exhibitors
import ./inbox
import ./labels
import ./leads
import ./people
import ./pitches
import ./reset
import ./rounds
import ./show
import ./state { database }

pub fn config() -> http.Config {
  http.Config {
    logged_params: ["id"],  // The log shows each mutation's id, so it mustn't be a secret.
  }
}

// A round's time and memory both grow with the number of eligible pairs, so a show with many
// thousands of people needs more of each than a request usually gets.
const round_limits: http.Options = http.Options {
  cpu: drawing.time_limit,
  time_limit: drawing.time_limit,
  memory: 2 << 30,
}

// A file's add_routes serves its queries and mutations.
pub fn add(edit router: backend.Router) {
  account.add_routes(edit router)
  buyers.add_routes(edit router)
  desk.add_routes(edit router)
  exhibitors.add_routes(edit router)
  inbox.add_routes(edit router)
  labels.add_routes(edit router)
  leads.add_routes(edit router)
  leads.add_download(edit router)
  people.add_routes(edit router)
  pitches.add_routes(edit router)
  reset.add_routes(edit router)
  show.add_routes(edit router)

  router.with(round_limits, group => rounds.add_routes(edit group))
  backend.add_sign_out(edit router, database)
  router.background(() => account_mail.send_codes(database))
  router.background(() => account_mail.send_links(database))
}

// Says who sent each request.
pub fn identify(request: backend.Credentials) -> backend.Identity {
  backend.identify(request, database.members())
}
