// A service that slots new jobs into live courier routes. api/ has the HTTP handlers, state.stet
// has the stored data and its rules, and access.stet says who may do what. NOTES.md lists what must
// always hold, and README.md says what makes sure of it.

import cores
import settings
import system
import server/auth
import server/config
import server/http
import server/members
import server/private_rows
import server/rules
import server/saved_state
import ./access { Role }
import ./api/accounts
import ./api/dispatch
import ./api/handovers
import ./api/jobs
import ./api/legs
import ./api/moves
import ./api/refusals
import ./api/reports
import ./api/routes
import ./api/swaps
import ./api/vehicles
import ./api/withdrawals
import ./state { database }

// Only these look inside a stored route. The first refuses another courier's, and the others give
// out nothing that they read.
claim never uses private_rows.read_as except [
  access.read_route,
  state.State.rules,
  state.State.review_departures,
]

fn add_routes(edit router: http.Router<Text>) {
  accounts.add_routes(edit router)
  vehicles.add_routes(edit router)
  legs.add_routes(edit router)
  jobs.add_routes(edit router)
  routes.add_routes(edit router)
  reports.add_routes(edit router)
  handovers.add_routes(edit router)
  swaps.add_routes(edit router)
  dispatch.add_routes(edit router)
  withdrawals.add_routes(edit router)
  moves.add_routes(edit router)
  router.health("/healthz", () => true)
}

fn sign_in(request: http.SignInRequest) -> auth.SignIn<Text> {
  members.identify_caller(request, database.members())
}

// A route from before couriers could wait has its first drive at the start of its shift, until this
// works out the wait. If that can't be saved, as on a full disk, it's still safe to serve.
fn review_saved_departures() {
  database.change(rules.no_caller(), (state, tx) => state.review_departures(tx.now)) catch why {
    Log.line("couldn't review when couriers set off: {why}")
  }
}

pub fn main() {
  system.private_file_modes()  // so that this machine's other users can't read what it saves
  host = settings.host("HOST") else "127.0.0.1"
  port = settings.port("PORT") else 8080
  http_config = http.Config {
    max_body: 65_536,
    staff_role: Role.manager.rank,
    logged_params: ["id"],
  }

  // Check the settings first, since opening the data may upgrade it, and that can't be undone.
  http_config.validate(host)
  with saved_state.Store = database.open() {
    members.add_admin_from_env("ADMIN_NAME", "ADMIN_PASSWORD", database, Role.admin.rank)
    review_saved_departures()
    cores.each(config.core_count(port), _ => {
      http.serve(
        host,
        port,
        http_config,
        sign_in,
        refusals.respond,
        add_routes,
        store: database.upkeep(),
      )
    })
  }
}
