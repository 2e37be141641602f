// A service that reviews new climbing routes. The files that end in _api have its HTTP handlers.
//
// NOTES.md lists the rules that must always hold. These enforce them:
// - `Route.status` decides what holds a route back, and when it's open (rules 1, 3, 5, 6, 8, 9).
// - `Route.apply` refuses a step out of turn, and ends approvals with their plan (1, 4 and 5).
//   It keeps each verdict as it was given (7), and carries objections and failed climbs over (8).
//   src/turns.stet says which steps it takes, and src/guarantees.stet what each may change.
// - `falls.along` estimates each stretch afresh, whenever a route is read or changed (3, 4 and 6).
// - `Route.ruling_for` carries a plan's ruling to its measured fall, which a report marks (10).
// - `Route.rule` takes only a fall as it is now, which includes its start's height (3).
// - `new_neighbors.of_step` finds a measurement's new neighbors, which keep a route off plan (9).
//   `NewNeighbors` remembers what made each one new, for the rest of that revision (9).
// - `Slot.room` in src/advice.stet tries a bolt at every height in its reach (11).
// - `State.rules` keeps each decision to its role, and protects the history (2, 5 and 7).
//   With src/replay.stet, it proves that a route is saved only as its recorded step leaves it.
// - src/trials.stet takes the real step on a copy of a route, in a handler that can only read (12).

import cores
import settings
import system
import server/auth
import server/config
import server/http
import server/members
import server/saved_state
import ./accounts
import ./cliff_api
import ./closures_api
import ./routes_api
import ./state { admin_level, database }
import ./trials_api

fn add_routes(edit router: http.Router<Text>) {
  accounts.add_routes(edit router)
  closures_api.add_routes(edit router)
  cliff_api.add_routes(edit router)
  routes_api.add_routes(edit router)
  trials_api.add_routes(edit router)
  router.health("/healthz", () => true)
}

fn sign_in(request: http.SignInRequest) -> auth.SignIn<Text> {
  members.identify_caller(request, database.members())
}

// HOSTS lists the names that the server answers to, and DATA is the folder for its data.
fn main() {
  system.private_file_modes()  // so that this machine's other users can't read what it saves
  host = settings.host("HOST") else "127.0.0.1"
  port = settings.port("PORT") else 8080

  http_config = http.Config {
    max_body: 131_072,  // A ruling may quote the id of every ledge.
    staff_role: admin_level,
    logged_params: ["id"],  // The log shows each write's :id, so it mustn't be a secret.
  }

  // Check the settings first, since opening the data may upgrade it, and that can't be undone.
  http_config.validate(host)
  with saved_state.Store = database.open() {
    members.add_admin_from_env("ADMIN_NAME", "ADMIN_PASSWORD", database, role: admin_level)
    cores.each(config.core_count(port), _ => {
      http.serve(
        host,
        port,
        http_config,
        sign_in,
        http.coded_errors,
        add_routes,
        store: database.upkeep(),
      )
    })
  }
}
