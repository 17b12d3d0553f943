// The rules that `State.rules` checks for each route that a change adds or edits.
import server/saved_state { Tx }
import ./access { Role }
import ./job { Stop }
import ./route { Route }
import ./state { State }
import ./travel { Travel }

// The old values are none for a new route.
pub data RouteChange {
  id: Text,
  old_courier: Text?,
  courier: Text,
  old_route: Route?,
  route: Route,
}

pub fn guard(change: RouteChange, after: State, edit tx: Tx) {
  route = change.route

  // A new route is compared with an empty one.
  was = change.old_route else Route(route.vehicle, route.capacity, route.shift)

  // The server reviews departures as it starts, on nobody's behalf.
  is_startup_review = tx.user_id == ""
    and change.old_courier == change.courier
    and is_review(was, route, after.travel, tx.now)

  tx.guard_rule(
    "only a dispatcher, or its courier, changes a route",
    tx.role >= Role.dispatcher.rank or change.old_courier == tx.user_id or is_startup_review,
  )

  tx.guard_rule(
    "only a dispatcher swaps a route's vehicle",
    tx.role >= Role.dispatcher.rank or route.vehicle == was.vehicle,
  )

  tx.guard_rule(
    "a route has its vehicle's capacity",
    route.is_closed or after.vehicles.get(route.vehicle)?.capacity == route.capacity,
  )

  tx.guard_rule(
    "a job is picked up and then delivered, on its own route",
    has_whole_jobs(change, after),
  )

  tx.guard_rule("a confirmed job keeps its stops, in order", keeps_jobs(was, change, after))
  tx.guard_rule("fixed stops never move", keeps_fixed_stops(was, route, tx.now))
  tx.guard_rule(
    "only its courier finishes a route's stops",
    route.finished_at == was.finished_at or change.old_courier == tx.user_id,
  )

  tx.guard_rule(
    "only its courier chooses when to set off",
    change.old_courier == tx.user_id
      or route.stops != was.stops
      or (route.sets_off_at == was.sets_off_at
        and route.is_departure_final == was.is_departure_final)
      or is_review(was, route, after.travel, tx.now),
  )

  if route.stops == was.stops { return }
  if jobs_of(was).has_all(jobs_of(route)) {
    tx.guard_rule(
      "a withdrawal makes nothing late, or later",
      route.is_no_later_than(was, after.travel, tx.now),
    )
  } else {
    tx.guard_rule("an overdue courier gets no job", not was.is_overdue(after.travel, tx.now))
    tx.guard_rule("a new job breaks no window", keeps_windows(was, route, after.travel, tx.now))
  }
}

fn jobs_of(route: Route) -> Set<Text> { Set.of(route.stops.map(stop => stop.job)) }

fn has_whole_jobs(change: RouteChange, state: State) -> Bool {
  var by_job = Map<Text, List<Stop>>()
  for stop in change.route.stops { by_job.get_or_insert(stop.job, []).push(stop) }

  by_job.all((id, stops) => {
    order = state.orders.get(id) else return false
    order.route == change.id and stops == [order.job.pickup_stop(id), order.job.delivery_stop(id)]
  })
}

// Only a job that has been withdrawn or moved loses its stops.
fn keeps_jobs(was: Route, change: RouteChange, state: State) -> Bool {
  old_jobs = jobs_of(was)
  change.route.stops.filter(stop => old_jobs.has(stop.job))
    == was.stops.filter(stop => state.orders.get(stop.job)?.route == change.id)
}

fn keeps_fixed_stops(was: Route, route: Route, now: Moment) -> Bool {
  fixed = was.fixed_count(now)
  route.stops.first_items(fixed) == was.stops[..fixed]
    and route.fixed_count(now) >= fixed
    and route.finished_at.first_items(was.finished_at.size) == was.finished_at
}

fn is_review(take was: Route, route: Route, travel: Travel, now: Moment) -> Bool {
  was.review_departure(travel, now)
  route == was
}

// The forecast drives the whole route stop by stop, so this doesn't rely on the search.
fn keeps_windows(was: Route, route: Route, travel: Travel, now: Moment) -> Bool {
  fixed = was.fixed_count(now)
  for ahead, estimate in route.forecast(travel, now) {
    is_movable = route.finished_at.size + ahead >= fixed
    if is_movable and (estimate.is_late or estimate.finishes_at > route.shift.ends_at) {
      return false
    }
  }

  true
}
