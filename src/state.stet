// The stored data, and the rules that every change to it has to pass.
import error
import server/private_rows { Private }
import server/saved_state { Tx }
import server/store
import ./access { Role }
import ./job { Job }
import ./promises
import ./route { Route }
import ./route_rules { RouteChange }
import ./timetable
import ./travel { Travel }
import ./vehicle { Vehicle }

// A job as it's stored. Confirming it sets `route`, and withdrawing it clears that. In between,
// its windows are promises.
pub data Order { job: Job, route: Text? = none }

pub data OrderIndexes { is_confirmed: store.Index<Bool> }

pub OrderIndexes is store.Indexes<Text, Order> {
  fn add_keys(edit self, _id: Text, order: Order) { @is_confirmed.add(order.route is not none) }
}

// A proposal looks at every open route, so this bounds its work.
pub const max_open_routes = 500

pub data RouteIndexes {
  is_closed: store.Index<Bool>,
  courier_and_is_closed: store.Index<(Text, Bool)>,
  may_be_waiting: store.Index<Bool>,
  busy_vehicle: store.Index<Text>,
  busy_courier: store.Index<Text>,
}

pub RouteIndexes is store.Indexes<Text, Private<Route>> {
  fn add_keys(edit self, _id: Text, stored: Private<Route>) {
    route = stored.read_for_index(@is_closed)
    @is_closed.add(route.is_closed)
    @courier_and_is_closed.add((stored.owner, route.is_closed))
    @may_be_waiting.add(route.may_be_waiting())

    // Each route is planned as if it had its vehicle and its courier to itself.
    if not route.is_closed {
      @busy_vehicle.add_unique(route.vehicle)
      @busy_courier.add_unique(stored.owner)
    }
  }
}

pub type State {
  pub vehicles: store.Table<Text, Vehicle> = store.Table(),
  pub travel: Travel = Travel(),
  pub orders: store.Table<Text, Order, store.InMemory, OrderIndexes> = store.Table(),
  pub routes: store.Table<Text, Private<Route>, store.InMemory, RouteIndexes> = store.Table(),
}

pub State is store.Tables

pub const database = saved_state.Database<State>.new()

pub fn State.unconfirmed_job(self, id: Str) -> Job {
  order = error.found(@orders.get(id))
  if order.route is not none {
    fail error.conflict("This job has been confirmed already.", code: "already_confirmed")
  }

  order.job
}

// Brings each courier's wait into line with the legs.
pub fn State.review_departures(edit self, now: Moment) {
  claim identical(self, State { ..old self, routes: @routes })
  claim every id: Text {
    if promises.saved_route(old self, id) is some(was) {
      promises.saved_route(self, id) is some(route)
        and timetable.is_review_of(route, was, @travel, now)
    } else {
      promises.saved_route(self, id) is none
    }
  }

  ids = @routes.all_with_key(it => it.may_be_waiting, true).keys()
  for done, id in ids {
    // The routes that are still to come are as they were, and the others are up to date.
    invariant every other: Text {
      if not ids[done..].has(other) and promises.saved_route(old self, other) is some(was) {
        promises.saved_route(self, other) is some(route)
          and timetable.is_review_of(route, was, @travel, now)
      } else {
        promises.saved_route(self, other) == promises.saved_route(old self, other)
      }
    }

    // Most need no change, and a long route is slow to copy.
    reviewed = @routes.read(id, stored => {
      was = stored.read(private_rows.read_as(stored.owner)) else panic("its owner can read it")
      if not was.needs_review(@travel, now) { return none }
      var route = copy was
      route.review_departure(@travel, now)
      some(Private(stored.owner, route))
    })

    if reviewed is some(some(row)) { @routes.put(id, row) }
  }
}

pub State is saved_state.Stored {
  keeps_members = true

  fn rules(before: State, after: State, edit tx: Tx) {
    // Only tests skip these proofs, as package.stet makes sure.
    if not tx.skips_proof {
      proved require promises.keeps_confirmed_jobs(before, after)
      proved require if promises.jobs_match_routes(before) { promises.jobs_match_routes(after) }
      proved require if promises.capacities_match(before) { promises.capacities_match(after) }
      proved require if promises.shares_no_vehicle(before) { promises.shares_no_vehicle(after) }
      proved require promises.swaps_only_the_vehicle(before, after)
      proved require promises.keeps_stops_and_times(before, after, tx.now)
    }

    guard_change(before, after, edit tx)
  }
}

// The handlers refuse a bad request themselves. These are for the day that one has a bug. They're
// kept out of `rules`, where each handler's proof would have to follow them, and runs out of time.
fn guard_change(before: State, after: State, edit tx: Tx) {
  // A new table won't compile until it's listed here.
  State { vehicles, travel, orders, routes } = after
  is_manager = tx.role >= Role.manager.rank
  is_dispatcher = tx.role >= Role.dispatcher.rank

  // Only an admin can disable an admin, so this leaves at least one.
  tx.guard_rule(
    "an admin isn't disabled after their own change",
    tx.role < Role.admin.rank or tx.members.get(tx.user_id)?.disabled != true,
  )

  tx.guard_rule(
    "only a manager sets up vehicles",
    vehicles.all_changes(before.vehicles, (_, _, _) => is_manager),
  )

  tx.guard_rule(
    "only a manager supplies legs",
    travel.legs.all_changes(before.travel.legs, (_, _, _) => is_manager),
  )

  tx.guard_rule(
    "only a dispatcher changes jobs",
    orders.all_changes(before.orders, (_, _, _) => is_dispatcher),
  )

  confirmed_are_kept = orders.all_changes(before.orders, (_, was, order) => {
    was?.route is none or order?.job == was?.job
  })

  tx.guard_rule("a confirmed job keeps its load and its windows", confirmed_are_kept)

  confirmed_are_routed = orders.all_changes(before.orders, (id, _, order) => {
    route_id = order?.route else return true
    has_stop_on(after, route_id, id)
  })

  tx.guard_rule("a confirmed job is on its route", confirmed_are_routed)

  nothing_is_left = orders.all_changes(before.orders, (id, was, order) => {
    old_route_id = was?.route else return true
    order?.route == old_route_id or not has_stop_on(after, old_route_id, id)
  })

  tx.guard_rule("a job leaves no stop on its old route", nothing_is_left)

  // A vehicle's row and its open route both have its capacity, and either could be edited.
  vehicles_match = vehicles.all_changes(before.vehicles, (name, _, vehicle) => {
    (_, stored) = routes.find(it => it.busy_vehicle, name) else return true
    stored.read(private_rows.read_as(stored.owner))?.capacity == vehicle?.capacity
  })

  tx.guard_rule("a route has its vehicle's capacity", vehicles_match)

  var changes = List<RouteChange>()
  none_removed = routes.all_changes(before.routes, (id, was, now) => {
    stored = now else return false
    changes.push(RouteChange {
      id,
      old_courier: was?.owner,
      courier: stored.owner,
      old_route: if was is some(row) { row.read(private_rows.read_as(row.owner)) } else { none },
      route: stored.read(private_rows.read_as(stored.owner)) else panic("its owner can read it"),
    })

    true
  })

  tx.guard_rule("a route is never removed", none_removed)
  for change in changes { route_rules.guard(change, after, edit tx) }
}

fn has_stop_on(state: State, route_id: Str, job_id: Str) -> Bool {
  stored = state.routes.get(route_id) else return false
  stored.read(private_rows.read_as(stored.owner)) is some(route)
    and route.stops.any(stop => stop.job == job_id)
}
