// When a route's stops are expected to happen, and what it costs and carries, for claims. It goes
// by the route as it's saved, and knows nothing of proposals.
import ./feasibility { Van, drive, failure_is_final, load_change, serve }
import ./route { Route }
import ./travel { Travel }

// Where the vehicle is after the first `count` stops.
pub spec fn whereabouts(route: Route, count: Int) -> Str {
  if 0 < count <= route.stops.size {
    route.stops[count - 1].visit.location
  } else {
    route.shift.start_location
  }
}

// What the legs to the first `count` stops cost. They're all known.
pub spec fn driving_cost(route: Route, travel: Travel, count: Int) -> Int {
  if count <= 0 { return 0 }
  leg = travel.supplied(whereabouts(route, count - 1), whereabouts(route, count))
  driving_cost(route, travel, count - 1) + (leg?.cost else 0)
}

// Whether that's enough for what's on board, and for the load on every leg that's still to come.
pub spec fn can_go_on_with(route: Route, capacity: Int) -> Bool {
  every count in route.finished_at.size..=route.stops.size {
    route.stops[..count].sum(stop => load_change(stop)) <= capacity
  }
}

// How long the drive to the first unfinished stop takes.
pub spec fn next_drive(route: Route, travel: Travel) -> Duration? {
  done = route.finished_at.size
  leg = try travel.supplied(whereabouts(route, done), (try route.stops.get(done)).visit.location)
  Duration.from_seconds(leg.seconds)
}

// Whether the courier sets off at the latest of the route's start, now, and the next window's
// opening less the drive. That's final if they don't have to wait.
pub spec fn is_planned_afresh(route: Route, travel: Travel, now: Moment) -> Bool {
  route.stops.get(route.finished_at.size) is some(next)
    and next_drive(route, travel) is some(drive)
    and route.sets_off_at == max(max(route.shift.starts_at, now), next.visit.opens - drive)
    and route.is_departure_final == (route.sets_off_at == now)
}

// Whether the next stop is unreported more than 30 minutes after it should have been finished.
// That's counted from setting off, with the drive, any wait for the window and the work there.
pub spec fn is_overdue(route: Route, travel: Travel, now: Moment) -> Bool {
  route.stops.get(route.finished_at.size) is some(next)
    and next_drive(route, travel) is some(drive)
    and now
      > max(route.sets_off_at + drive, next.visit.opens)
        + Duration.from_seconds(next.visit.service_seconds)
        + 30m
}

// Whether `route` is `was`, with a wait worked out afresh or a departure that's past made final.
pub spec fn is_review_of(route: Route, was: Route, travel: Travel, now: Moment) -> Bool {
  is_otherwise_same = route.stops == was.stops
    and route.finished_at == was.finished_at
    and route.vehicle == was.vehicle
    and route.capacity == was.capacity
    and route.shift == was.shift
    and route.is_closed == was.is_closed

  is_otherwise_same
    and if was.finished_at.size == was.stops.size {
      route.sets_off_at == was.sets_off_at
    } else if was.is_departure_final or was.sets_off_at <= now {
      route.sets_off_at == was.sets_off_at and route.is_departure_final
    } else {
      is_planned_afresh(route, travel, now)
    }
}

// When the work at a stop begins, for a courier who sets off for it at `leaves_at`: after the drive
// and any wait, and late enough that it isn't over before now, since it hasn't been reported. It's
// none if the leg isn't known.
pub spec fn begins_after(
  route: Route,
  travel: Travel,
  now: Moment,
  index: Int,
  leaves_at: Moment?,
) -> Moment? {
  if not 0 <= index < route.stops.size { return none }
  visit = route.stops[index].visit
  leg = try travel.supplied(whereabouts(route, index), visit.location)
  arrives_at = (try leaves_at) + Duration.from_seconds(leg.seconds)
  max(max(arrives_at, visit.opens), now - Duration.from_seconds(visit.service_seconds))
}

// When the courier leaves, with the first `count` stops done.
pub spec fn leaves(route: Route, travel: Travel, now: Moment, count: Int) -> Moment? {
  if count <= route.finished_at.size { return route.sets_off_at }
  if count > route.stops.size { return none }
  begins_at = try begins_after(route, travel, now, count - 1, leaves(route, travel, now, count - 1))
  begins_at + Duration.from_seconds(route.stops[count - 1].visit.service_seconds)
}

// When the work begins at a stop that isn't finished.
pub spec fn begins(route: Route, travel: Travel, now: Moment, index: Int) -> Moment? {
  begins_after(route, travel, now, index, leaves(route, travel, now, index))
}

// Whether the last stop is expected to finish, or was reported finished, after the shift's end.
pub spec fn overruns(route: Route, travel: Travel, now: Moment) -> Bool {
  if route.finished_at.size < route.stops.size {
    leaves(route, travel, now, route.stops.size) is some(due) and due > route.shift.ends_at
  } else {
    route.finished_at.last() is some(reported) and reported > route.shift.ends_at
  }
}

// The same shift and stops, the same ones finished, and the same departure for the next.
pub spec fn has_same_schedule(route: Route, was: Route) -> Bool {
  route.shift == was.shift
    and route.stops == was.stops
    and route.finished_at == was.finished_at
    and route.sets_off_at == was.sets_off_at
    and route.is_departure_final == was.is_departure_final
}

// Each stop from `first` on begins inside its window, and the last is over by the route's end.
pub spec fn is_on_time_from(route: Route, travel: Travel, now: Moment, first: Int) -> Bool {
  leaves(route, travel, now, route.stops.size) is some(done_at)
    and done_at <= route.shift.ends_at
    and every index in 0..route.stops.size {
      if index >= first {
        begins(route, travel, now, index) is some(begins_at)
          and route.stops[index].visit.opens <= begins_at <= route.stops[index].visit.closes
      }
    }
}

// Whether the stop at `index` begins by the time that its window closes, or else no later than it
// does on `was`.
pub spec fn begins_no_later(
  route: Route,
  was: Route,
  travel: Travel,
  now: Moment,
  index: Int,
) -> Bool {
  stop = route.stops.get(index) else return false
  begins_at = begins(route, travel, now, index) else return false
  if begins_at <= stop.visit.closes { return true }
  ahead = was.stops[was.finished_at.size..].find(stop) else return false
  begins(was, travel, now, was.finished_at.size + ahead) is some(was_due) and begins_at <= was_due
}

// Nothing is late on `route` that's in time on `was`, and nothing that's late is later. That goes
// for each unfinished stop, and for the route's end.
pub spec fn is_no_later(route: Route, was: Route, travel: Travel, now: Moment) -> Bool {
  if route.finished_at.size == route.stops.size { return true }
  leaves(route, travel, now, route.stops.size) is some(done_at)
    and leaves(was, travel, now, was.stops.size) is some(was_done_at)
    and (done_at <= route.shift.ends_at or done_at <= was_done_at)
    and every index in route.finished_at.size..route.stops.size {
      begins_no_later(route, was, travel, now, index)
    }
}

// If `van` leaves from where the route expects, begins its next stop when the route expects, and
// has a feasible trip, then the route expects to be on time.
pub proof fn feasible_is_on_time(route: Route, travel: Travel, now: Moment, count: Int, van: Van) {
  require route.finished_at.size <= count <= route.stops.size
  require van.location == whereabouts(route, count)
  require van.time >= now
  require if count < route.stops.size {
    begins(route, travel, now, count) == begins_after(route, travel, now, count, van.time)
  } else {
    leaves(route, travel, now, count) == van.time
  }

  require drive(travel, route.capacity, van, route.stops[count..]) is some(done)
    and done.time <= route.shift.ends_at
  claim is_on_time_from(route, travel, now, count)
  decreases route.stops.size - count

  if count < route.stops.size {
    failure_is_final(travel, route.capacity, route.stops[count + 1..])
    if serve(travel, route.capacity, van, route.stops[count]) is some(next) {
      feasible_is_on_time(route, travel, now, count + 1, next)
    }
  }
}
