// The stored data, and the rules that every change to it has to pass.
part state_rules

import error
import server/private_rows { Private }
import server/saved_state { Tx }
import server/store
import ./access { Role }
import ./job { Job }
import ./promises
import ./route { Route }
import ./route_rules { RouteChange }
import ./timetable
import ./travel { Travel }
import ./vehicle { Vehicle }

// A job as it's stored. Confirming it sets `route`, and withdrawing it clears that. In between,
// its windows are promises.
pub data Order { job: Job, route: Text? = none }

pub data OrderIndexes { is_confirmed: store.Index<Bool> }

pub OrderIndexes is store.Indexes<Text, Order> {
  fn add_keys(edit self, _id: Text, order: Order) { @is_confirmed.add(order.route is not none) }
}

// A proposal looks at every open route, so this bounds its work.
pub const max_open_routes = 500

pub data RouteIndexes {
  is_closed: store.Index<Bool>,
  courier_and_is_closed: store.Index<(Text, Bool)>,
  may_be_waiting: store.Index<Bool>,
  busy_vehicle: store.Index<Text>,
  busy_courier: store.Index<Text>,
}

pub RouteIndexes is store.Indexes<Text, Private<Route>> {
  fn add_keys(edit self, _id: Text, stored: Private<Route>) {
    route = stored.read_for_index(@is_closed)
    @is_closed.add(route.is_closed)
    @courier_and_is_closed.add((stored.owner, route.is_closed))
    @may_be_waiting.add(route.may_be_waiting())

    // Each route is planned as if it had its vehicle and its courier to itself.
    if not route.is_closed {
      @busy_vehicle.add_unique(route.vehicle)
      @busy_courier.add_unique(stored.owner)
    }
  }
}

pub type State {
  pub vehicles: store.Table<Text, Vehicle> = store.Table(),
  pub travel: Travel = Travel(),
  pub orders: store.Table<Text, Order, store.InMemory, OrderIndexes> = store.Table(),
  pub routes: store.Table<Text, Private<Route>, store.InMemory, RouteIndexes> = store.Table(),
}

pub State is store.Tables

pub const database = saved_state.Database<State>.new()

pub fn State.unconfirmed_job(self, id: Str) -> Job {
  order = error.found(@orders.get(id))
  if order.route is not none {
    fail error.conflict("This job has been confirmed already.", code: "already_confirmed")
  }

  order.job
}

// This reads any courier's route. The claim in main.stet lets only the rules and the review below
// call it, so a handler has to use access.read_route.
fn read_as_owner(stored: Private<Route>) -> read Route {
  stored.read(private_rows.read_as(stored.owner)) else panic("its owner can read it")
}

// Brings each courier's wait into line with the legs.
pub fn State.review_departures(edit self, now: Moment) {
  claim identical(self, State { ..old self, routes: @routes })
  claim every id: Text {
    if promises.saved_route(old self, id) is some(was) {
      promises.saved_route(self, id) is some(route)
        and timetable.is_review_of(route, was, @travel, now)
    } else {
      promises.saved_route(self, id) is none
    }
  }

  ids = @routes.all_with_key(it => it.may_be_waiting, true).keys()
  for done, id in ids {
    // The routes that are still to come are as they were, and the others are up to date.
    invariant every other: Text {
      if not ids[done..].has(other) and promises.saved_route(old self, other) is some(was) {
        promises.saved_route(self, other) is some(route)
          and timetable.is_review_of(route, was, @travel, now)
      } else {
        promises.saved_route(self, other) == promises.saved_route(old self, other)
      }
    }

    // Most need no change, and a long route is slow to copy.
    reviewed = @routes.read(id, stored => {
      was = read_as_owner(stored)
      if not was.needs_review(@travel, now) { return none }
      var route = copy was
      route.review_departure(@travel, now)
      some(Private(stored.owner, route))
    })

    if reviewed is some(some(row)) { @routes.put(id, row) }
  }
}

pub State is saved_state.Stored {
  keeps_members = true

  fn rules(before: State, after: State, edit tx: Tx) {
    // Only tests skip these proofs, as package.stet makes sure.
    if not tx.skips_proof {
      proved require promises.keeps_confirmed_jobs(before, after)
      proved require if promises.jobs_match_routes(before) { promises.jobs_match_routes(after) }
      proved require if promises.capacities_match(before) { promises.capacities_match(after) }
      proved require if promises.shares_no_vehicle(before) { promises.shares_no_vehicle(after) }
      proved require promises.swaps_only_the_vehicle(before, after)
      proved require promises.keeps_stops_and_times(before, after, tx.now)
    }

    guard_change(before, after, edit tx)
  }
}
