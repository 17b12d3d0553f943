// Opening, showing and closing couriers' routes. Handovers and swaps use the checks at the end too.
import error
import json { Json }
import server/http { Created, Request, Response, SignedIn }
import server/private_rows { Private }
import server/saved_state { Tx }
import server/verbs { Verbs }
import /src/access { Dispatcher }
import /src/job { Time }
import /src/promises
import /src/route { Refusal, Route, Shift }
import /src/state { State, database, max_open_routes }
import /src/travel { Location }
import /src/vehicle { Load, VehicleName }
import ./paging { Listing, PageSize }
import ./refusals
import ./route_view { RouteView }

pub fn add_routes(edit router: http.Router<Text>) {
  router.write("POST /routes", open)
  router.read("GET /routes", list)
  router.read("GET /routes/:id", show)
  router.write("POST /routes/:id/close", close)
}

pub type Id = Text where it.size <= 100

data NewRoute is Json {
  vehicle: VehicleName,
  courier: Id,
  start_location: Location,
  starts_at: Time,
  ends_at: Time,
}

fn open(dispatcher: Dispatcher, request: Request, new: NewRoute) -> Response {
  NewRoute { vehicle, courier, start_location, starts_at, ends_at } = new
  error.check(starts_at < ends_at, "A route has to end after it starts.", code: "empty_shift")
  database.write(request, dispatcher.caller, (state, tx) => {
    capacity = capacity_of(state, vehicle)
    check_free_courier(state, tx, courier)
    check_free_vehicle(state, vehicle)
    if state.routes.count_by(it => it.is_closed, false) >= max_open_routes {
      fail error.conflict("At most {max_open_routes} routes can be open.", code: "too_many_routes")
    }

    id = tx.new_id()
    route = Route(vehicle, capacity, Shift { start_location, starts_at, ends_at })
    state.routes.insert(id, Private(courier, route))
    Created(route_view.of(id, courier, route, state.travel, tx.now)).respond()
  })
}

data RouteFilter is http.Query { is_closed: Bool = false, cursor: Text = "", limit: PageSize = 100 }

fn list(caller: SignedIn<Text>, request: Request, filter: RouteFilter) -> Listing<RouteView> {
  now = Clock.now()
  database.read(request, state => {
    rows = if access.sees_every_route(caller) {
      state.routes.all_with_key(it => it.is_closed, filter.is_closed)
    } else {
      state.routes.all_with_key(it => it.courier_and_is_closed, (caller.id, filter.is_closed))
    }

    page = rows.page<RouteView>(filter.cursor, filter.limit, (id, stored) => {
      route_view.of(id, stored.owner, try access.read_route(caller, stored), state.travel, now)
    })

    Listing { items: page.items, next: page.next }
  })
}

fn show(caller: SignedIn<Text>, request: Request, id: Str) -> RouteView {
  now = Clock.now()
  database.read(request, state => find_view(state, caller, id, now))
}

pub fn find_view(state: State, caller: SignedIn<Text>, id: Str, now: Moment) -> RouteView {
  (courier, route) = access.find_route(state, caller, id)
  route_view.of(id, courier, route, state.travel, now)
}

fn close(dispatcher: Dispatcher, request: Request, id: Str) -> Response {
  database.write(request, dispatcher.caller, (state, _) => {
    save_closing(edit state, dispatcher.caller, id)
    http.empty(204)
  })
}

fn save_closing(edit state: State, caller: SignedIn<Text>, id: Str) {
  claim if promises.shares_no_vehicle(old state) { promises.shares_no_vehicle(state) }
  claim promises.swaps_only_the_vehicle(old state, state)
  claim promises.keeps_schedules(old state, state)

  var (courier, route) = access.find_route(state, caller, id)
  prove promises.saved_route(state, id) == route
  route.close() catch why { fail refusals.to_error(why) }
  state.routes.put(id, Private(courier, route))
}

// Returns the route's courier too.
pub fn find_open_route(state: State, caller: SignedIn<Text>, id: Str) -> (Text, Route) {
  (courier, route) = access.find_route(state, caller, id)
  if route.is_closed { fail refusals.to_error(Refusal.closed) }
  (courier, route)
}

pub fn capacity_of(state: State, vehicle: Str) -> Load {
  error.check_field("vehicle", state.vehicles.get(vehicle), "isn't set up").capacity
}

pub fn check_free_vehicle(state: State, vehicle: Str) {
  claim every id: Text {
    if succeeds and promises.saved_route(state, id) is some(route) {
      route.is_closed or route.vehicle != vehicle
    }
  }

  if state.routes.count_by(it => it.busy_vehicle, vehicle) > 0 {
    fail error.conflict("This vehicle has an open route already.", code: "vehicle_busy")
  }
}

pub fn check_free_courier(state: State, tx: Tx, courier: Str) {
  if not access.can_drive(tx.members, courier) {
    fail error.bad_request("No courier who can log in has this id.", code: "unknown_courier")
  }

  if state.routes.count_by(it => it.busy_courier, courier) > 0 {
    fail error.conflict("This courier has an open route already.", code: "courier_busy")
  }
}
