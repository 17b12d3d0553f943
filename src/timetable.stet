// When a route's stops are expected to happen, for claims. It goes by the route as it's saved, and
// knows nothing of proposals.
import ./feasibility { Van, drive, failure_is_final, serve }
import ./route { Route }
import ./travel { Travel }

// Where the vehicle is after the first `count` stops.
pub spec fn whereabouts(route: Route, count: Int) -> Str {
  if 0 < count <= route.stops.size {
    route.stops[count - 1].visit.location
  } else {
    route.shift.start_location
  }
}

// How long the drive to the first unfinished stop takes.
pub spec fn next_drive(route: Route, travel: Travel) -> Duration? {
  done = route.finished_at.size
  leg = try travel.supplied(whereabouts(route, done), (try route.stops.get(done)).visit.location)
  Duration.from_seconds(leg.seconds)
}

// When the work at a stop begins, for a courier who sets off for it at `leaves_at`: after the drive
// and any wait, and late enough that it isn't over before now, since it hasn't been reported. It's
// none if the leg isn't known.
pub spec fn begins_after(
  route: Route,
  travel: Travel,
  now: Moment,
  index: Int,
  leaves_at: Moment?,
) -> Moment? {
  if not 0 <= index < route.stops.size { return none }
  visit = route.stops[index].visit
  leg = try travel.supplied(whereabouts(route, index), visit.location)
  arrives_at = (try leaves_at) + Duration.from_seconds(leg.seconds)
  max(max(arrives_at, visit.opens), now - Duration.from_seconds(visit.service_seconds))
}

// When the courier leaves, with the first `count` stops done.
pub spec fn leaves(route: Route, travel: Travel, now: Moment, count: Int) -> Moment? {
  if count <= route.finished_at.size { return route.sets_off_at }
  if count > route.stops.size { return none }
  begins_at = try begins_after(route, travel, now, count - 1, leaves(route, travel, now, count - 1))
  begins_at + Duration.from_seconds(route.stops[count - 1].visit.service_seconds)
}

// When the work begins at a stop that isn't finished.
pub spec fn begins(route: Route, travel: Travel, now: Moment, index: Int) -> Moment? {
  begins_after(route, travel, now, index, leaves(route, travel, now, index))
}

// Each stop from `first` on begins inside its window, and the last is over by the route's end.
pub spec fn is_on_time_from(route: Route, travel: Travel, now: Moment, first: Int) -> Bool {
  leaves(route, travel, now, route.stops.size) is some(done_at)
    and done_at <= route.shift.ends_at
    and every index in 0..route.stops.size {
      if index >= first {
        begins(route, travel, now, index) is some(begins_at)
          and route.stops[index].visit.opens <= begins_at <= route.stops[index].visit.closes
      }
    }
}

// If `van` leaves when and where the route expects, and the rest of its trip is feasible, then the
// route expects to be on time.
pub proof fn feasible_is_on_time(route: Route, travel: Travel, now: Moment, count: Int, van: Van) {
  require route.finished_at.size <= count <= route.stops.size
  require van.location == whereabouts(route, count)
  require leaves(route, travel, now, count) == van.time and van.time >= now
  require drive(travel, route.capacity, van, route.stops[count..]) is some(done)
    and done.time <= route.shift.ends_at
  claim is_on_time_from(route, travel, now, count)
  decreases route.stops.size - count

  if count < route.stops.size {
    failure_is_final(travel, route.capacity, route.stops[count + 1..])
    if serve(travel, route.capacity, van, route.stops[count]) is some(next) {
      feasible_is_on_time(route, travel, now, count + 1, next)
    }
  }
}
