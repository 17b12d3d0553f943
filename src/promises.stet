// What's proved of everything that's saved, whichever request saves it. None of this runs.
// `State.rules` requires it of every change.
//
// Most of it is checked again at run time, by state_rules.stet, route_rules.stet and the unique
// index of busy vehicles. But `swaps_only_the_vehicle`, `moves_one_stop_at_a_time` and
// `sets_off_on_time` rest on their proofs: the run-time rules limit who may make such a change, and
// keep a fixed stop fixed, without checking the rest.
import server/private_rows
import ./job { Stop }
import ./route { Route }
import ./state { State }
import ./timetable
import ./travel { Travel }

pub spec fn saved_route(state: State, id: Str) -> Route? {
  stored = try state.routes.row(id)
  try stored.read(private_rows.read_as(stored.owner))
}

// A job has a pickup and then a delivery on the route that it was confirmed for, and nothing on
// any other.
pub spec fn stops_due(state: State, route_id: Str, job_id: Str) -> [Stop] {
  order = state.orders.row(job_id) else return []
  if order.route != route_id { return [] }
  [
    Stop { job: job_id, kind: :pickup, load: order.job.load, visit: order.job.pickup },
    Stop { job: job_id, kind: :delivery, load: order.job.load, visit: order.job.delivery },
  ]
}

// A confirmed job is on exactly one route, where it's picked up once and then delivered once. No
// other job is on any.
pub spec fn jobs_match_routes(state: State) -> Bool {
  routes_exist = every job_id: Text {
    if state.orders.row(job_id)?.route is some(route_id) { state.routes.row(route_id) is not none }
  }

  routes_exist and every route_id: Text, job_id: Text {
    if saved_route(state, route_id) is some(route) {
      route.stops_of(job_id) == stops_due(state, route_id, job_id)
    }
  }
}

// A confirmed job keeps its load and its windows, and isn't deleted.
pub spec fn keeps_confirmed_jobs(before: State, after: State) -> Bool {
  every id: Text {
    if before.orders.row(id) is some(order) and order.route is not none {
      after.orders.row(id)?.job == order.job
    }
  }
}

// A Route's own claim keeps its load within its capacity. This makes that the vehicle's.
pub spec fn capacities_match(state: State) -> Bool {
  every id: Text {
    if saved_route(state, id) is some(route) and not route.is_closed {
      state.vehicles.row(route.vehicle)?.capacity == route.capacity
    }
  }
}

// No vehicle has two open routes.
pub spec fn shares_no_vehicle(state: State) -> Bool {
  every id: Text, other_id: Text {
    if id != other_id
        and saved_route(state, id) is some(route)
        and saved_route(state, other_id) is some(other) {
      route.is_closed or other.is_closed or route.vehicle != other.vehicle
    }
  }
}

// Only an open route gets another vehicle, and it keeps its courier and its plan.
pub spec fn swaps_only_the_vehicle(before: State, after: State) -> Bool {
  every id: Text {
    if saved_route(before, id) is some(was)
        and saved_route(after, id) is some(route)
        and route.vehicle != was.vehicle {
      not was.is_closed
        and not route.is_closed
        and after.routes.row(id)?.owner == before.routes.row(id)?.owner
        and timetable.has_same_schedule(route, was)
    }
  }
}

// So a swap changes no stop's status or expected time, then or later.
pub proof fn swap_delays_nothing(
  before: State,
  after: State,
  id: Str,
  travel: Travel,
  now: Moment,
) {
  require swaps_only_the_vehicle(before, after)
  claim if saved_route(before, id) is some(was)
      and saved_route(after, id) is some(route)
      and route.vehicle != was.vehicle {
    fixed_count(route, now) == fixed_count(was, now) and every index in 0..was.stops.size {
      timetable.begins(route, travel, now, index) == timetable.begins(was, travel, now, index)
    }
  }
}

// No route's stops or progress change.
pub spec fn keeps_schedules(before: State, after: State) -> Bool {
  every id: Text {
    if saved_route(before, id) is some(was) {
      saved_route(after, id) is some(route) and timetable.has_same_schedule(route, was)
    }
  }
}

// All that's promised of a route's stops and their times. Add a new promise of that kind here, and
// every change has to prove it, as does each function that claims this.
pub spec fn keeps_stops_and_times(before: State, after: State, now: Moment) -> Bool {
  keeps_fixed_stops(before, after, now)
    and keeps_windows(before, after, now)
    and spares_overdue_routes(before, after, now)
    and moves_one_stop_at_a_time(before, after, now)
    and sets_off_on_time(before, after, now)
}

// No route is removed, and neither its finished stops nor the one that its courier is heading for
// move. What was reported stays reported.
spec fn keeps_fixed_stops(before: State, after: State, now: Moment) -> Bool {
  every id: Text {
    if saved_route(before, id) is some(was) {
      saved_route(after, id) is some(route)
        and was.stops[..fixed_count(was, now)].is_prefix_of(route.stops)
        and was.finished_at.is_prefix_of(route.finished_at)
    }
  }
}

// A route starts out empty. Whenever it gains a stop, it expects to keep the window of each stop
// that could move, and to be done by its end. Losing a job makes nothing late, or later.
spec fn keeps_windows(before: State, after: State, now: Moment) -> Bool {
  every id: Text {
    if saved_route(after, id) is some(route) {
      if saved_route(before, id) is some(was) {
        route.stops == was.stops
          or timetable.is_on_time_from(route, after.travel, now, fixed_count(was, now))
          or (has_lost_a_job(was, route) and timetable.is_no_later(route, was, after.travel, now))
      } else {
        route.stops.size == 0
      }
    }
  }
}

// A route whose courier is overdue may lose a job, but its stops change in no other way.
spec fn spares_overdue_routes(before: State, after: State, now: Moment) -> Bool {
  every id: Text {
    if saved_route(before, id) is some(was)
        and saved_route(after, id) is some(route)
        and timetable.is_overdue(was, after.travel, now) {
      route.stops == was.stops or has_lost_a_job(was, route)
    }
  }
}

// The other stops are all still there, in order, and none is new.
spec fn has_lost_a_job(was: Route, route: Route) -> Bool {
  any id: Text { route.stops == was.stops_without(id) }
}

// A change finishes at most a route's next stop. A new route's first drive is due at the start of
// its shift.
spec fn moves_one_stop_at_a_time(before: State, after: State, now: Moment) -> Bool {
  every id: Text {
    if saved_route(before, id) is some(was) and saved_route(after, id) is some(route) {
      route.finished_at == was.finished_at
        or (route.finished_at == was.finished_at + [now] and route.stops == was.stops)
    } else if saved_route(after, id) is some(opened) {
      opened.sets_off_at == opened.shift.starts_at
    }
  }
}

// A courier who is heading for a stop stays so until they finish it, and the time that they left at
// doesn't change. For any other, it's worked out afresh whenever their stops or their next drive
// change. Otherwise it stays as it is, unless they leave early, which is final.
spec fn sets_off_on_time(before: State, after: State, now: Moment) -> Bool {
  every id: Text {
    if saved_route(before, id) is some(was) and saved_route(after, id) is some(route) {
      if fixed_count(was, now) > route.finished_at.size {
        route.sets_off_at == was.sets_off_at
          and (route.is_departure_final or not was.is_departure_final)
      } else if route.finished_at.size < route.stops.size {
        timetable.is_planned_afresh(route, after.travel, now)
          or (has_same_plan(was, before.travel, route, after.travel)
            and route.sets_off_at == if route.is_departure_final { now } else { was.sets_off_at })
      }
    }
  }
}

// So no job, report or travel time ties a courier to a stop that they'd have to wait at.
pub proof fn ties_up_nobody_early(before: State, after: State, now: Moment) {
  require sets_off_on_time(before, after, now)
  claim every id: Text {
    if saved_route(before, id) is some(was)
        and saved_route(after, id) is some(route)
        and not has_same_plan(was, before.travel, route, after.travel)
        and fixed_count(route, now) > max(fixed_count(was, now), route.finished_at.size) {
      route.stops.get(route.finished_at.size) is some(next)
        and timetable.next_drive(route, after.travel) is some(drive)
        and now + drive >= next.visit.opens
    }
  }
}

// The same stops are still to do, and the drive to the first of them is as long.
spec fn has_same_plan(was: Route, old_travel: Travel, route: Route, travel: Travel) -> Bool {
  route.stops == was.stops
    and route.finished_at == was.finished_at
    and timetable.next_drive(route, travel) == timetable.next_drive(was, old_travel)
}

// The finished stops, and once the courier has set off, the next one.
spec fn fixed_count(route: Route, now: Moment) -> Int {
  done = route.finished_at.size
  has_left = route.is_departure_final or route.sets_off_at <= now
  if has_left { min(done + 1, route.stops.size) } else { done }
}

pub proof fn new_state_is_sound() {
  claim jobs_match_routes(State {}) and capacities_match(State {}) and shares_no_vehicle(State {})
}
