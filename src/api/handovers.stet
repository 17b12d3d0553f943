// Handing a route to another courier.
import json { Json }
import server/http { Request, Response, SignedIn }
import server/private_rows { Private }
import server/saved_state { Tx }
import server/verbs { Verbs }
import /src/access { Dispatcher }
import /src/promises
import /src/route { Route }
import /src/state { database, State }
import ./route_view
import ./routes { Id }

pub fn add_routes(edit router: http.Router<Text>) {
  router.write("PUT /routes/:id/courier", change_courier)
}

data Handover is Json { courier: Id }

// Only a route's courier can finish its stops, so this is the way out when they can't go on.
fn change_courier(
  dispatcher: Dispatcher,
  request: Request,
  id: Str,
  handover: Handover,
) -> Response {
  database.write(request, dispatcher.caller, (state, tx) => {
    route = save_handover(edit state, tx, dispatcher.caller, id, handover.courier)
    http.json_of(200, route_view.of(id, handover.courier, route, state.travel, tx.now))
  })
}

fn save_handover(
  edit state: State,
  tx: Tx,
  caller: SignedIn<Text>,
  id: Str,
  courier: Str,
) -> Route {
  // Every route is as it was, apart from whose it is.
  claim every other: Text {
    promises.saved_route(state, other) == promises.saved_route(old state, other)
  }

  claim if promises.shares_no_vehicle(old state) { promises.shares_no_vehicle(state) }
  claim promises.swaps_only_the_vehicle(old state, state)
  claim promises.keeps_schedules(old state, state)

  (old_courier, route) = routes.find_open_route(state, caller, id)
  if courier != old_courier {
    routes.check_free_courier(state, tx, courier)
    state.routes.put(id, Private(courier, route))
    prove promises.saved_route(state, id) == route
  }

  route
}
