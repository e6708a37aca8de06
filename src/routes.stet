// The server's routes.
import server/backend
import server/http
import server/verbs { Verbs }
import ../share/server_time { ServerTime }
import ./account
import ./account_mail
import ./games
import ./lobby
import ./my_games
import ./people
import ./rematch
import ./reset
import ./state { database }
import ./turns

pub fn config() -> http.Config {
  http.Config {
    logged_params: ["id"],  // The log shows each mutation's id, so it mustn't be a secret.
  }
}

// A file's add_routes serves its queries and mutations.
pub fn add(edit router: backend.Router) {
  account.add_routes(edit router)
  games.add_routes(edit router)
  lobby.add_routes(edit router)
  my_games.add_routes(edit router)
  people.add_routes(edit router)
  rematch.add_routes(edit router)
  reset.add_routes(edit router)
  turns.add_routes(edit router)
  router.read("GET /time", tell_time)
  backend.add_sign_out(edit router, database)
  router.background(() => account_mail.send_codes(database))
  router.background(() => account_mail.send_links(database))
}

// The page counts down by this, since a device's own clock may be wrong. It mustn't be a query. A
// page can follow those, and would be sent a new time at each save, which gives away a sealed call.
fn tell_time(_: http.SignedIn<Text>) -> ServerTime { ServerTime { now: Clock.now() } }

// Says who sent each request.
pub fn identify(request: backend.Credentials) -> backend.Identity {
  backend.identify(request, database.members())
}
