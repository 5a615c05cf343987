// The server's routes.
import server/backend
import server/http
import ./account
import ./account_mail
import ./answers
import ./building
import ./conversation
import ./decisions
import ./diagrams
import ./directions
import ./floor_plan
import ./house_rules
import ./notifications
import ./overview
import ./people
import ./requests
import ./reset
import ./residents
import ./state { database }

pub fn config() -> http.Config {
  http.Config {
    logged_params: ["id"],  // The log shows each mutation's id, so it mustn't be a secret.
  }
}

// A file's add_routes serves its queries and mutations.
pub fn add(edit router: backend.Router) {
  account.add_routes(edit router)
  answers.add_routes(edit router)
  building.add_routes(edit router)
  conversation.add_routes(edit router)
  decisions.add_routes(edit router)
  diagrams.add_routes(edit router)
  directions.add_routes(edit router)
  floor_plan.add_routes(edit router)
  house_rules.add_routes(edit router)
  overview.add_routes(edit router)
  people.add_routes(edit router)
  requests.add_routes(edit router)
  reset.add_routes(edit router)
  residents.add_routes(edit router)
  backend.add_sign_out(edit router, database)
  router.background(() => account_mail.send_codes(database))
  router.background(() => account_mail.send_links(database))
  router.background(() => notifications.send_all())
}

// Says who sent each request.
pub fn identify(request: backend.Credentials) -> backend.Identity {
  backend.identify(request, database.members())
}
