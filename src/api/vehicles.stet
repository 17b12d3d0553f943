// Setting up vehicles.
import error
import json { Json }
import server/http { Request, Response, SignedIn, WithSlashes }
import server/private_rows { Private }
import server/verbs { Verbs }
import /src/access { Dispatcher, Manager, Role }
import /src/promises
import /src/state { database, State }
import /src/timetable
import /src/vehicle { Load, Vehicle, VehicleName }
import ./paging { Listing, Paging }
import ./refusals

pub fn add_routes(edit router: http.Router<Text>) {
  router.read("GET /vehicles", list)
  router.write("PUT /vehicles/:name*", set_up)
}

data VehicleInput is Json { capacity: Load }
data VehicleView is Json { name: Text, capacity: Int }

fn list(_: Dispatcher, request: Request, paging: Paging) -> Listing<VehicleView> {
  database.read(request, state => {
    page = state.vehicles.all().page<VehicleView>(paging.cursor, paging.limit, (name, vehicle) => {
      VehicleView { name, capacity: vehicle.capacity }
    })

    Listing { items: page.items, next: page.next }
  })
}

fn set_up(manager: Manager, request: Request, name: WithSlashes, input: VehicleInput) -> Response {
  vehicle = error.check_field("name", VehicleName.of(name.text), "must have 1 to 100 bytes")
  database.write(request, manager, (state, _) => {
    set_capacity(edit state, http.caller_of_staff(manager), vehicle, input.capacity)
    http.json_of(200, VehicleView { name: vehicle, capacity: input.capacity })
  })
}

// The vehicle's open route, if it has one, gets the new capacity too.
fn set_capacity(edit state: State, caller: SignedIn<Text>, name: Str, capacity: Load) {
  // A manager is refused only if the vehicle's open route has more than that still to carry.
  claim if fails and caller.role >= Role.manager.rank {
    any id: Text {
      promises.saved_route(old state, id) is some(was)
        and not was.is_closed
        and was.vehicle == name
        and not timetable.can_go_on_with(was, capacity)
    }
  }

  claim if succeeds { state.vehicles.row(name)?.capacity == capacity }
  claim if succeeds and promises.capacities_match(old state) { promises.capacities_match(state) }
  claim if promises.shares_no_vehicle(old state) { promises.shares_no_vehicle(state) }
  claim promises.swaps_only_the_vehicle(old state, state)
  claim promises.keeps_schedules(old state, state)

  found = state.routes.find(it => it.busy_vehicle, name)
  prove every id: Text {
    if promises.saved_route(state, id) is some(route)
        and not route.is_closed
        and route.vehicle == name {
      state.routes.rows_with(it => it.busy_vehicle, name).get(id) is not none
    }
  }

  if found is some((id, _)) {
    var (courier, route) = access.find_route(state, caller, id)
    prove promises.saved_route(state, id) == route
    prove route.vehicle == name
    route.set_capacity(capacity) catch why { fail refusals.to_error(why) }
    state.routes.put(id, Private(courier, route))
  }

  state.vehicles.put(name, Vehicle { capacity })

  // No route gets another vehicle.
  prove every id: Text {
    promises.saved_route(state, id)?.vehicle == promises.saved_route(old state, id)?.vehicle
  }
}
