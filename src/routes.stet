// The server's routes.
import server/backend
import server/http
import ./account
import ./account_mail
import ./growers
import ./hall
import ./instructions
import ./journal
import ./links
import ./meetings
import ./motions
import ./people
import ./projector
import ./proxies
import ./reset
import ./state { database }
import ./votes

pub fn config() -> http.Config {
  http.Config {
    logged_params: ["id"],  // The log shows each mutation's id, so it mustn't be a secret.
  }
}

// A file's add_routes serves its queries and mutations.
pub fn add(edit router: backend.Router) {
  account.add_routes(edit router)
  growers.add_routes(edit router)
  hall.add_routes(edit router)
  instructions.add_routes(edit router)
  journal.add_routes(edit router)
  links.add_routes(edit router)
  meetings.add_routes(edit router)
  motions.add_routes(edit router)
  people.add_routes(edit router)
  projector.add_routes(edit router)
  proxies.add_routes(edit router)
  reset.add_routes(edit router)
  votes.add_routes(edit router)
  backend.add_sign_out(edit router, database)
  router.background(() => account_mail.send_codes(database))
  router.background(() => account_mail.send_links(database))
}

// Says who sent each request.
pub fn identify(request: backend.Credentials) -> backend.Identity {
  backend.identify(request, database.members())
}
