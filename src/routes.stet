// The server's routes.
import server/backend
import server/http
import ./account
import ./account_mail
import ./board
import ./crews
import ./drafting
import ./people
import ./procedures
import ./reset
import ./sample
import ./schedules
import ./sign_offs
import ./state { database }
import ./stations
import ./training

pub fn config() -> http.Config {
  http.Config {
    logged_params: ["id"],  // The log shows each mutation's id, so it mustn't be a secret.
  }
}

pub fn add(edit router: backend.Router) {
  account.add_routes(edit router)
  board.add_routes(edit router)
  crews.add_routes(edit router)
  drafting.add_routes(edit router)
  people.add_routes(edit router)
  procedures.add_routes(edit router)
  reset.add_routes(edit router)
  sample.add_routes(edit router)
  schedules.add_routes(edit router)
  sign_offs.add_routes(edit router)
  stations.add_routes(edit router)
  training.add_routes(edit router)
  backend.add_sign_out(edit router, database)
  router.background(() => account_mail.send_links(database))
  router.background(() => schedules.keep_time())
}

// Says who sent each request.
pub fn identify(request: backend.Credentials) -> backend.Identity {
  backend.identify(request, database.members())
}
