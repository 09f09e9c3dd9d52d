// The server's routes.
import server/backend
import server/http
import ./account
import ./account_mail
import ./finder
import ./first_screen
import ./homes
import ./hunt
import ./lines
import ./people
import ./reports
import ./reset
import ./rooms
import ./rounds
import ./school_day
import ./state { database }
import ./takings
import ./things

pub fn config() -> http.Config {
  http.Config {
    logged_params: ["id"],  // The log shows each mutation's id, so it mustn't be a secret.
  }
}

// A file's add_routes serves its queries and mutations.
pub fn add(edit router: backend.Router) {
  account.add_routes(edit router)
  finder.add_routes(edit router)
  first_screen.add_routes(edit router)
  homes.add_routes(edit router)
  hunt.add_routes(edit router)
  lines.add_routes(edit router)
  people.add_routes(edit router)
  reports.add_routes(edit router)
  reset.add_routes(edit router)
  rooms.add_routes(edit router)
  rounds.add_routes(edit router)
  school_day.add_routes(edit router)
  takings.add_routes(edit router)
  things.add_routes(edit router)
  backend.add_sign_out(edit router, database)
  router.background(() => account_mail.send_links(database))
}

// Says who sent each request.
pub fn identify(request: backend.Credentials) -> backend.Identity {
  backend.identify(request, database.members())
}
