// Couriers' routes, from opening one to closing it.
part routes_privacy

import error
import json { Json }
import server/http { Created, Reply, Request, Response, SignedIn }
import server/private_rows { Private }
import server/rules
import server/saved_state { Tx }
import server/verbs { Verbs }
import /src/access { Dispatcher, Role }
import /src/job { StopKind, Time }
import /src/promises
import /src/route { Refusal, Route, Shift }
import /src/state { database, max_open_routes, State }
import /src/travel { Location }
import /src/vehicle { Load, VehicleName }
import ./paging { Listing, PageSize }
import ./refusals
import ./route_view { RouteView }

pub fn add_routes(edit router: http.Router<Text>) {
  router.write("POST /routes", open)
  router.read("GET /routes", list)
  router.read("GET /routes/:id", show)
  router.write("POST /routes/:id/set-off", set_off)
  router.write("POST /routes/:id/finish", finish_stop)
  router.write("PUT /routes/:id/courier", hand_over)
  router.write("PUT /routes/:id/vehicle", swap_vehicle)
  router.write("POST /routes/:id/close", close)
}

type Id = Text where it.size <= 100

data NewRoute is Json {
  vehicle: VehicleName,
  courier: Id,
  start_location: Location,
  starts_at: Time,
  ends_at: Time,
}

fn open(dispatcher: Dispatcher, request: Request, new: NewRoute) -> Response {
  NewRoute { vehicle, courier, start_location, starts_at, ends_at } = new
  error.check(starts_at < ends_at, "A route has to end after it starts.", code: "empty_shift")
  database.write(request, dispatcher.caller, (state, tx) => {
    capacity = capacity_of(state, vehicle)
    check_free_courier(state, tx, courier)
    check_free_vehicle(state, vehicle)
    if state.routes.count_by(it => it.is_closed, false) >= max_open_routes {
      fail error.conflict("At most {max_open_routes} routes can be open.", code: "too_many_routes")
    }

    id = tx.new_id()
    route = Route(vehicle, capacity, Shift { start_location, starts_at, ends_at })
    state.routes.insert(id, Private(courier, route))
    Created(route_view.of(id, courier, route, state.travel, tx.now)).respond()
  })
}

fn capacity_of(state: State, vehicle: Str) -> Load {
  error.check_field("vehicle", state.vehicles.get(vehicle), "isn't set up").capacity
}

fn check_free_vehicle(state: State, vehicle: Str) {
  claim every id: Text {
    if succeeds and promises.saved_route(state, id) is some(route) {
      route.is_closed or route.vehicle != vehicle
    }
  }

  if state.routes.count_by(it => it.busy_vehicle, vehicle) > 0 {
    fail error.conflict("This vehicle has an open route already.", code: "vehicle_busy")
  }
}

fn check_free_courier(state: State, tx: Tx, courier: Str) {
  if not access.can_drive(tx.members, courier) {
    fail error.bad_request("No courier who can log in has this id.", code: "unknown_courier")
  }

  if state.routes.count_by(it => it.busy_courier, courier) > 0 {
    fail error.conflict("This courier has an open route already.", code: "courier_busy")
  }
}

data RouteFilter is http.Query { is_closed: Bool = false, cursor: Text = "", limit: PageSize = 100 }

fn list(caller: SignedIn<Text>, request: Request, filter: RouteFilter) -> Listing<RouteView> {
  now = Clock.now()
  database.read(request, state => {
    rows = if access.sees_every_route(caller) {
      state.routes.all_with_key(it => it.is_closed, filter.is_closed)
    } else {
      state.routes.all_with_key(it => it.courier_and_is_closed, (caller.id, filter.is_closed))
    }

    page = rows.page<RouteView>(filter.cursor, filter.limit, (id, stored) => {
      route_view.of(id, stored.owner, try access.read_route(caller, stored), state.travel, now)
    })

    Listing { items: page.items, next: page.next }
  })
}

fn show(caller: SignedIn<Text>, request: Request, id: Str) -> RouteView {
  now = Clock.now()
  database.read(request, state => find_view(state, caller, id, now))
}

fn find_view(state: State, caller: SignedIn<Text>, id: Str, now: Moment) -> RouteView {
  (courier, route) = access.find_route(state, caller, id)
  route_view.of(id, courier, route, state.travel, now)
}

// A stop is named by its job, since its index may have changed since the courier last looked.
data Report is Json { job: Id, kind: StopKind }

// What the courier reports of that stop.
type Progress = set_off | finished

// How many of the route's stops have got this far.
spec fn Progress.stops_reached(self, route: Route, now: Moment) -> Int {
  if self is :finished { route.finished_at.size } else { route.fixed_count(now) }
}

fn set_off(caller: SignedIn<Text>, request: Request, id: Str, report: Report) -> Response {
  take_report(caller, request, id, report, :set_off)
}

fn finish_stop(caller: SignedIn<Text>, request: Request, id: Str, report: Report) -> Response {
  take_report(caller, request, id, report, :finished)
}

// A report is safe to repeat without an idempotency key. Honoring one would store the reply, which
// is the whole route, once for each key that a courier cares to send.
fn take_report(
  caller: SignedIn<Text>,
  request: Request,
  id: Str,
  report: Report,
  progress: Progress,
) -> Response {
  database.write(request, rules.caller(caller).ignore_idempotency_key(), (state, tx) => {
    http.json_of(200, save_report(edit state, caller, id, report, progress, tx.now))
  })
}

fn save_report(
  edit state: State,
  caller: SignedIn<Text>,
  id: Str,
  report: Report,
  progress: Progress,
  now: Moment,
) -> RouteView {
  // Only its courier reports on a route. It stays theirs, and no other route changes.
  claim if succeeds {
    (old state).routes.row(id)?.owner == caller.id and state.routes.row(id)?.owner == caller.id
  }

  claim state.routes.differs_only_at((old state).routes, id)

  // What's saved has the reported stop among its finished ones, or at least its fixed ones.
  claim if succeeds {
    promises.saved_route(state, id) is some(route)
      and route.has_stop(report.job, report.kind, 0, progress.stops_reached(route, now))
  }

  // Setting off finishes no stop.
  claim if progress is :set_off and promises.saved_route(old state, id) is some(was) {
    promises.saved_route(state, id)?.finished_at == was.finished_at
  }

  // Its courier may always report the next stop, once the route has started.
  claim if (old state).routes.row(id)?.owner == caller.id
      and promises.saved_route(old state, id) is some(was)
      and was.has_stop(report.job, report.kind, was.finished_at.size, was.finished_at.size + 1)
      and now >= was.shift.starts_at {
    succeeds
  }

  // A repeat changes nothing.
  claim if promises.saved_route(old state, id) is some(was)
      and was.has_stop(report.job, report.kind, 0, progress.stops_reached(was, now)) {
    promises.saved_route(state, id) == was
  }

  claim promises.keeps_fixed_stops(old state, state, now)
  claim promises.sets_off_on_time(old state, state, now)

  var route = access.find_own_route(state, caller, id)
  prove promises.saved_route(state, id) == route
  {
    match progress {
      :set_off => route.set_off(report.job, report.kind, now)
      :finished => route.finish(state.travel, report.job, report.kind, now)
    }
  } catch why {
    fail refusals.to_error(why)
  }

  state.routes.put(id, Private(caller.id, route))
  prove promises.saved_route(state, id) == route
  route_view.of(id, caller.id, route, state.travel, now)
}

// Returns the route's courier too.
fn find_open_route(state: State, caller: SignedIn<Text>, id: Str) -> (Text, Route) {
  (courier, route) = access.find_route(state, caller, id)
  if route.is_closed { fail refusals.to_error(Refusal.closed) }
  (courier, route)
}

data Handover is Json { courier: Id }

// Only a route's courier can finish its stops, so this is the way out when they can't go on.
fn hand_over(dispatcher: Dispatcher, request: Request, id: Str, handover: Handover) -> Response {
  database.write(request, dispatcher.caller, (state, tx) => {
    route = save_handover(edit state, tx, dispatcher.caller, id, handover.courier)
    http.json_of(200, route_view.of(id, handover.courier, route, state.travel, tx.now))
  })
}

fn save_handover(
  edit state: State,
  tx: Tx,
  caller: SignedIn<Text>,
  id: Str,
  courier: Str,
) -> Route {
  // Every route is as it was, apart from whose it is.
  claim every other: Text {
    promises.saved_route(state, other) == promises.saved_route(old state, other)
  }

  claim if promises.shares_no_vehicle(old state) { promises.shares_no_vehicle(state) }
  claim promises.swaps_only_the_vehicle(old state, state)
  claim promises.keeps_schedules(old state, state)

  (old_courier, route) = find_open_route(state, caller, id)
  if courier != old_courier {
    check_free_courier(state, tx, courier)
    state.routes.put(id, Private(courier, route))
    prove promises.saved_route(state, id) == route
  }

  route
}

data Swap is Json { vehicle: VehicleName }

fn swap_vehicle(
  dispatcher: Dispatcher,
  request: Request,
  id: Str,
  body: http.Later<Swap>,
) -> Response {
  database.write(request, dispatcher.caller, (state, tx) => {
    // The route's refusals come first, even if no vehicle could have this name.
    _ = find_open_route(state, dispatcher.caller, id)
    http.json_of(200, save_swap(edit state, dispatcher.caller, id, body.read().vehicle, tx.now))
  })
}

fn save_swap(
  edit state: State,
  caller: SignedIn<Text>,
  id: Str,
  vehicle: Str,
  now: Moment,
) -> RouteView {
  // The route has that vehicle, and no other route changes.
  claim if succeeds { promises.saved_route(state, id)?.vehicle == vehicle }
  claim state.routes.differs_only_at((old state).routes, id)

  // A dispatcher may give an open route any free vehicle that can hold the rest of its load.
  claim if caller.role >= Role.dispatcher.rank
      and promises.saved_route(old state, id) is some(was)
      and not was.is_closed
      and (old state).vehicles.row(vehicle) is some(spare)
      and (old state).routes.count_by(it => it.busy_vehicle, vehicle) == 0
      and (every count in was.finished_at.size..=was.stops.size {
        was.load_after(count) <= spare.capacity
      }) {
    succeeds
  }

  // Naming its own vehicle changes nothing.
  claim if promises.saved_route(old state, id)?.vehicle == vehicle { identical(state, old state) }

  claim if promises.shares_no_vehicle(old state) { promises.shares_no_vehicle(state) }
  claim promises.swaps_only_the_vehicle(old state, state)
  claim promises.keeps_fixed_stops(old state, state, now)
  claim promises.keeps_windows(old state, state, now)
  claim promises.spares_overdue_routes(old state, state, now)
  claim promises.moves_one_stop_at_a_time(old state, state, now)
  claim promises.sets_off_on_time(old state, state, now)

  var (courier, route) = find_open_route(state, caller, id)
  if vehicle != route.vehicle {
    capacity = capacity_of(state, vehicle)
    check_free_vehicle(state, vehicle)
    route.swap_vehicle(vehicle, capacity) catch why {
      fail error.conflict("This vehicle can't hold the rest of the route's load.", code: "{why}")
    }

    state.routes.put(id, Private(courier, route))
    prove promises.saved_route(state, id) == route
  }

  route_view.of(id, courier, route, state.travel, now)
}

fn close(dispatcher: Dispatcher, request: Request, id: Str) -> Response {
  database.write(request, dispatcher.caller, (state, _) => {
    save_closing(edit state, dispatcher.caller, id)
    http.empty(204)
  })
}

fn save_closing(edit state: State, caller: SignedIn<Text>, id: Str) {
  claim if promises.shares_no_vehicle(old state) { promises.shares_no_vehicle(state) }
  claim promises.swaps_only_the_vehicle(old state, state)
  claim promises.keeps_schedules(old state, state)

  var (courier, route) = access.find_route(state, caller, id)
  prove promises.saved_route(state, id) == route
  route.close() catch why { fail refusals.to_error(why) }
  state.routes.put(id, Private(courier, route))
}
