// Swapping a route's vehicle for another.
import error
import json { Json }
import server/http { Request, Response, SignedIn }
import server/private_rows { Private }
import server/verbs { Verbs }
import /src/access { Dispatcher, Role }
import /src/promises
import /src/route { Route }
import /src/state { database, State }
import /src/timetable
import /src/vehicle { VehicleName }
import ./route_view
import ./routes

pub fn add_routes(edit router: http.Router<Text>) {
  router.write("PUT /routes/:id/vehicle", change_vehicle)
}

data Swap is Json { vehicle: VehicleName }

fn change_vehicle(
  dispatcher: Dispatcher,
  request: Request,
  id: Str,
  body: http.Later<Swap>,
) -> Response {
  database.write(request, dispatcher.caller, (state, tx) => {
    // The route's refusals come first, even if no vehicle could have this name.
    _ = routes.find_open_route(state, dispatcher.caller, id)
    (courier, route) = save_swap(edit state, dispatcher.caller, id, body.read().vehicle, tx.now)
    http.json_of(200, route_view.of(id, courier, route, state.travel, tx.now))
  })
}

// Returns the route's courier, and the route as it's saved.
fn save_swap(
  edit state: State,
  caller: SignedIn<Text>,
  id: Str,
  vehicle: Str,
  now: Moment,
) -> (Text, Route) {
  // The route has that vehicle, and no other route changes.
  claim if succeeds { promises.saved_route(state, id)?.vehicle == vehicle }
  claim state.routes.differs_only_at((old state).routes, id)

  // A dispatcher may give an open route any free vehicle that can hold the rest of its load.
  claim if caller.role >= Role.dispatcher.rank
      and promises.saved_route(old state, id) is some(was)
      and not was.is_closed
      and (old state).vehicles.row(vehicle) is some(spare)
      and (old state).routes.count_by(it => it.busy_vehicle, vehicle) == 0
      and timetable.can_go_on_with(was, spare.capacity) {
    succeeds
  }

  // Naming its own vehicle changes nothing.
  claim if promises.saved_route(old state, id)?.vehicle == vehicle { identical(state, old state) }

  claim if promises.shares_no_vehicle(old state) { promises.shares_no_vehicle(state) }
  claim promises.swaps_only_the_vehicle(old state, state)
  claim promises.keeps_stops_and_times(old state, state, now)

  var (courier, route) = routes.find_open_route(state, caller, id)
  if vehicle != route.vehicle {
    capacity = routes.capacity_of(state, vehicle)
    routes.check_free_vehicle(state, vehicle)
    route.swap_vehicle(vehicle, capacity) catch why {
      fail error.conflict("This vehicle can't hold the rest of the route's load.", code: "{why}")
    }

    state.routes.put(id, Private(courier, route))
    prove promises.saved_route(state, id) == route
  }

  (courier, route)
}
