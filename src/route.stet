// One shift: its vehicle, its stops in order, and how far the courier has got.
part route_v1, route_withdrawal

import server/store
import ./feasibility { load_change, with_job }
import ./insertion { Outlook }
import ./job { Job, Stop, StopKind, Time }
import ./timetable
import ./travel { Location, MissingLeg, Travel }
import ./vehicle { Load }

// A proposal's work grows with the square of this. Finished stops count too.
pub const max_stops = 400

// How long a stop may go unreported, after it should have been finished.
const grace_period = 30m

pub data Shift { start_location: Location, starts_at: Time, ends_at: Time }

// The courier waits until `sets_off_at`, and is then heading for the first stop that isn't
// finished. Once that's saved as final, setting the clock back can't undo it.
pub type Route {
  pub readonly vehicle: Text,
  pub readonly capacity: Load,  // the vehicle's, for as long as the route is open
  pub readonly shift: Shift,
  pub readonly stops: List<Stop> = [],
  pub readonly finished_at: List<Moment> = [],  // for each finished stop, and those come first
  pub readonly sets_off_at: Moment,
  pub readonly is_departure_final: Bool = false,
  pub readonly is_closed: Bool = false,
}
  claim @finished_at.size <= @stops.size
  claim if @is_departure_final { @finished_at.size < @stops.size }

  // Closing a route strands no job.
  claim if @is_closed { @finished_at.size == @stops.size }

  // A courier doesn't set off before their shift.
  claim if @finished_at.is_empty() { @sets_off_at >= @shift.starts_at }

  // The vehicle isn't overloaded by what's on board, or on any leg that's still to come.
  // allow(slow-guard): a route has at most `max_stops` stops.
  claim every count in @finished_at.size..=@stops.size {
    @stops[..count].sum(stop => load_change(stop)) <= @capacity
  }

  // A finished stop stays finished, and stays where it is.
  claim every method {
    (old self).finished_at.is_prefix_of(@finished_at)
      and (old self).stops[..(old self).finished_at.size].is_prefix_of(@stops)
  }

  // A route keeps its shift, and once it's closed it stays so.
  claim every method { @shift == old @shift and (@is_closed or not old @is_closed) }

  // Only an open route gets another vehicle.
  claim every method { @vehicle == old @vehicle or not @is_closed }

pub Route is store.Row {
  version = 2
  removed = ["swapped_after"]
  fn upgrade(take old: RouteV1) -> Route { from_v1(old) }
}

pub Route is Equal

pub fn Route.new(vehicle: Str, capacity: Load, shift: Shift) -> Route {
  Route { vehicle, capacity, shift, sets_off_at: shift.starts_at }
}

pub type Refusal =
  | closed
  | courier_overdue
  | stale_proposal
  | not_started
  | unknown_stop
  | out_of_order
  | unfinished_stops
  | overloaded
  | under_way
  | breaks_promise

// What the courier has done counts too, in case the clock has been set back.
pub fn Route.has_started(self, now: Moment) -> Bool {
  now >= @shift.starts_at or not @finished_at.is_empty() or @is_departure_final
}

pub fn Route.has_unfinished_stop(self) -> Bool { @finished_at.size < @stops.size }

pub fn Route.may_be_waiting(self) -> Bool { @has_unfinished_stop() and not @is_departure_final }

pub fn Route.is_heading(self, now: Moment) -> Bool {
  @has_unfinished_stop() and (@is_departure_final or now >= @sets_off_at)
}

fn Route.next_drive(self, travel: Travel) -> Duration {
  require @finished_at.size < @stops.size

  next = @stops[@finished_at.size].visit.location
  Duration.from_seconds(travel.known_leg(@location_after(@finished_at.size), next).seconds)
}

// We can't know where such a courier is, so their route takes no job.
pub fn Route.is_overdue(self, travel: Travel, now: Moment) -> Bool {
  claim result == timetable.is_overdue(self, travel, now)

  if not @is_heading(now) { return false }
  visit = @stops[@finished_at.size].visit
  begins_at = max(@sets_off_at + @next_drive(travel), visit.opens)
  now > begins_at + Duration.from_seconds(visit.service_seconds) + grace_period
}

// When to leave for the next stop: just in time for its window, if that's still to come.
fn Route.time_to_leave(self, travel: Travel, now: Moment) -> Moment {
  require @finished_at.size < @stops.size

  max(@earliest_departure(now), @stops[@finished_at.size].visit.opens - @next_drive(travel))
}

fn Route.earliest_departure(self, now: Moment) -> Moment { max(@shift.starts_at, now) }

fn Route.plan_departure(edit self, travel: Travel, now: Moment) {
  require @finished_at.size < @stops.size
  claim timetable.is_planned_afresh(self, travel, now)

  @sets_off_at = @time_to_leave(travel, now)
  @is_departure_final = @sets_off_at == now
}

// Whether `review_departure` has anything to change.
pub fn Route.needs_review(self, travel: Travel, now: Moment) -> Bool {
  claim result or timetable.is_review_of(self, self, travel, now)

  @may_be_waiting() and (now >= @sets_off_at or @time_to_leave(travel, now) != @sets_off_at)
}

// Brings a wait into line with the legs. A courier who has left keeps the time that they left at.
pub fn Route.review_departure(edit self, travel: Travel, now: Moment) {
  claim timetable.is_review_of(self, old self, travel, now)

  if @is_heading(now) {
    @is_departure_final = true
  } else if @has_unfinished_stop() {
    @plan_departure(travel, now)
  }
}

// How many stops can no longer move: the finished ones, and the one that the courier is heading
// for.
pub fn Route.fixed_count(self, now: Moment) -> Size {
  claim @finished_at.size <= result <= @stops.size
  claim if now < @sets_off_at and not @is_departure_final {
    result == @finished_at.size
  } else {
    result == min(@finished_at.size + 1, @stops.size)
  }

  @finished_at.size + if @is_heading(now) { 1 } else { 0 }
}

// What's on board after the first `count` stops.
pub fn Route.load_after(self, count: Size) -> Int {
  claim result == @stops[..count].sum(stop => load_change(stop))

  @stops[..count].sum(stop => stop.load_change())
}

fn Route.location_after(self, count: Size) -> Location {
  if count == 0 { @shift.start_location } else { @stops[count - 1].visit.location }
}

// What all of the route's legs cost, at today's prices.
pub fn Route.driving_cost(self, travel: Travel) -> Int {
  claim result == timetable.driving_cost(self, travel, @stops.size)

  var cost = 0
  for index, stop in @stops {
    invariant cost == timetable.driving_cost(self, travel, index)

    cost += travel.known_leg(@location_after(index), stop.visit.location).cost
  }

  cost
}

pub data Estimate { begins_at: Moment, finishes_at: Moment, is_late: Bool }

// When the first unfinished stop will be done: after the drive, any wait and the work, and no
// sooner than now.
pub spec fn Route.next_finish(self, travel: Travel, now: Moment) -> Moment? {
  done = @finished_at.size
  visit = (try @stops.get(done)).visit
  from = if done == 0 { @shift.start_location } else { @stops[done - 1].visit.location }
  arrives_at =
    @sets_off_at + Duration.from_seconds((try travel.supplied(from, visit.location)).seconds)
  max(max(arrives_at, visit.opens) + Duration.from_seconds(visit.service_seconds), now)
}

// Whether `estimate` is what the timetable says of the stop at `index`.
pub spec fn Route.is_estimate(
  self,
  estimate: Estimate,
  travel: Travel,
  now: Moment,
  index: Int,
) -> Bool {
  0 <= index < @stops.size
    and timetable.begins(self, travel, now, index) == estimate.begins_at
    and timetable.leaves(self, travel, now, index + 1) == estimate.finishes_at
    and estimate.is_late == (estimate.begins_at > @stops[index].visit.closes)
}

// Returns an estimate for each stop that isn't finished.
pub fn Route.forecast(self, travel: Travel, now: Moment) -> List<Estimate> {
  claim result.size == @stops.size - @finished_at.size
  claim if result.size > 0 { result[0].finishes_at == @next_finish(travel, now) }
  claim every ahead in 0..result.size {
    @is_estimate(result[ahead], travel, now, @finished_at.size + ahead)
  }

  var estimates = List<Estimate>(), leaves_at = @sets_off_at
  for index in @finished_at.size..@stops.size {
    invariant estimates.size == index - @finished_at.size
    invariant timetable.leaves(self, travel, now, index) == leaves_at

    // The estimates so far are the timetable's.
    invariant every ahead in 0..estimates.size {
      @is_estimate(estimates[ahead], travel, now, @finished_at.size + ahead)
    }

    visit = @stops[index].visit
    leg = travel.known_leg(@location_after(index), visit.location)
    arrives_at = leaves_at + Duration.from_seconds(leg.seconds)
    service = Duration.from_seconds(visit.service_seconds)

    // A stop that hasn't been reported can't finish any sooner than now.
    begins_at = max(max(arrives_at, visit.opens), now - service)
    leaves_at = begins_at + service
    estimates.push(Estimate {
      begins_at,
      finishes_at: leaves_at,
      is_late: begins_at > visit.closes,
    })
  }

  estimates
}

// Whether a stop that can still move is expected to miss its window, or the route to miss its end.
pub fn Route.is_running_late(self, travel: Travel, now: Moment) -> Bool {
  estimates = @forecast(travel, now)
  movable = estimates[@fixed_count(now) - @finished_at.size..]
  movable.any(it => it.is_late) or (estimates.last()?.finishes_at else now) > @shift.ends_at
}

// The stops that can still move, and the vehicle as it will be once it's free to go to them.
pub fn Route.outlook(self, travel: Travel, now: Moment) -> Outlook {
  claim result.stops == @stops[@fixed_count(now)..]
  claim result.load == @stops[..@fixed_count(now)].sum(stop => load_change(stop))
  claim result.capacity == @capacity and result.ends_at == @shift.ends_at
  claim result.location
    == if @fixed_count(now) == 0 {
      @shift.start_location
    } else {
      @stops[@fixed_count(now) - 1].visit.location
    }

  claim if @fixed_count(now) > @finished_at.size {
    result.leaves_at == @next_finish(travel, now)
  } else {
    result.leaves_at == max(@shift.starts_at, now)
  }

  fixed = @fixed_count(now)
  Outlook {
    location: @location_after(fixed),
    leaves_at: if @is_heading(now) {
      @forecast(travel, now)[0].finishes_at
    } else {
      @earliest_departure(now)
    },
    load: @load_after(fixed),
    capacity: @capacity,
    ends_at: @shift.ends_at,
    stops: @stops[fixed..],
  }
}

pub fn Route.is_full(self) -> Bool { @stops.size + 2 > max_stops }

// The indexes that a job's two stops would have among all of the route's stops.
pub data Placement { pickup_index: Int, delivery_index: Int, added_cost: Int }

// What it would add to give the job's stops these indexes, or none if that isn't feasible or would
// move a fixed stop. `outlook` is the route's.
pub spec fn Route.cost_at(
  self,
  travel: Travel,
  outlook: Outlook,
  pickup: Stop,
  delivery: Stop,
  pickup_index: Int,
  delivery_index: Int,
) -> Int? {
  if @is_closed or @stops.size + 2 > max_stops { return none }
  fixed = @stops.size - outlook.stops.size
  feasibility.added_cost(
    travel,
    outlook,
    pickup,
    delivery,
    pickup_index - fixed,
    delivery_index - fixed - 1,
  )
}

// Returns the cheapest feasible placement, or none if there isn't one or the courier is overdue.
pub fn Route.propose(self, travel: Travel, id: Str, job: Job, now: Moment) -> Placement? {
  spec ahead = @outlook(travel, now)
  spec pickup = Stop { job: id, kind: :pickup, load: job.load, visit: job.pickup }
  spec delivery = Stop { job: id, kind: :delivery, load: job.load, visit: job.delivery }
  spec is_overdue = timetable.is_overdue(self, travel, now)
  claim if is_overdue { result is none }
  claim if result is some(best) {
    @cost_at(travel, ahead, pickup, delivery, best.pickup_index, best.delivery_index)
      == best.added_cost
  }

  claim every i: Int, j: Int {
    if not is_overdue and @cost_at(travel, ahead, pickup, delivery, i, j) is some(cost) {
      result is some(best) and best.added_cost <= cost
    }
  }

  // A tie goes to the earliest pickup, and then to the earliest delivery.
  claim every i: Int, j: Int {
    if result is some(best) and @cost_at(travel, ahead, pickup, delivery, i, j) == best.added_cost {
      best.pickup_index < i or (best.pickup_index == i and best.delivery_index <= j)
    }
  }

  if @is_closed or @is_full() or @is_overdue(travel, now) { return none }
  outlook = @outlook(travel, now)
  best = try insertion.cheapest(travel, outlook, job.pickup_stop(id), job.delivery_stop(id))
  fixed = @fixed_count(now)
  Placement {
    pickup_index: fixed + best.pickup_gap,
    delivery_index: fixed + best.delivery_gap + 1,
    added_cost: best.added_cost,
  }
}

pub spec fn Route.stops_of(self, job: Str) -> [Stop] { @stops.filter(stop => stop.job == job) }

// Adds the job only if `placement` is what the route would propose now, at the same cost.
pub fn Route.confirm(
  edit self,
  travel: Travel,
  id: Str,
  job: Job,
  placement: Placement,
  now: Moment,
) {
  claim succeeds == ((old self).propose(travel, id, job, now) == placement)
  claim if fails { identical(self, old self) }
  claim if succeeds {
    (old self).fixed_count(now)
        <= placement.pickup_index
        < placement.delivery_index
        <= (old @stops).size + 1
      and @stops == with_job(
        old @stops,
        Stop { job: id, kind: :pickup, load: job.load, visit: job.pickup },
        Stop { job: id, kind: :delivery, load: job.load, visit: job.delivery },
        placement.pickup_index,
        placement.delivery_index - 1,
      )
  }

  // A job that's new to the route is picked up once and then delivered once. No other is touched.
  claim if succeeds and (old self).stops_of(id).size == 0 {
    @stops_of(id) == [job.pickup_stop(id), job.delivery_stop(id)]
  }

  claim every other: Text {
    if other != id { @stops_of(other) == (old self).stops_of(other) }
  }

  // Neither a finished stop nor the one that the courier is heading for moves.
  claim (old @stops)[..(old self).fixed_count(now)].is_prefix_of(@stops)
  claim @finished_at == old @finished_at and @capacity == old @capacity

  // The route as it now stands expects to keep the window of every other stop, and its own end.
  claim if succeeds {
    timetable.is_on_time_from(self, travel, now, (old self).fixed_count(now))
  }

  // A courier who is on their way isn't held up, and any other sets off when they have to.
  claim if (old self).fixed_count(now) > @finished_at.size {
    timetable.begins(self, travel, now, @finished_at.size)
      == timetable.begins(old self, travel, now, @finished_at.size)
  }

  claim if succeeds and not (old self).is_heading(now) {
    timetable.is_planned_afresh(self, travel, now)
  } else {
    @sets_off_at == old @sets_off_at and @is_departure_final == old @is_departure_final
  }

  if @is_closed { fail Refusal.closed }
  if @is_overdue(travel, now) { fail Refusal.courier_overdue }
  if @propose(travel, id, job, now) != placement { fail Refusal.stale_proposal }

  spec ahead = @outlook(travel, now)
  spec fixed = @fixed_count(now)
  spec rest = with_job(
    ahead.stops,
    job.pickup_stop(id),
    job.delivery_stop(id),
    placement.pickup_index - fixed,
    placement.delivery_index - fixed - 1,
  )
  spec kept = @stops[..fixed]
  proof feasibility.never_overloaded(travel, @capacity, feasibility.setting_out(ahead), rest)
  proof feasibility.loads_join(kept, rest, @finished_at.size, @capacity)

  was_heading = @is_heading(now)
  @stops.insert(placement.pickup_index, job.pickup_stop(id))
  @stops.insert(placement.delivery_index, job.delivery_stop(id))
  if not was_heading { @plan_departure(travel, now) }

  // Each job has the stops that it should.
  spec (i, j) = (placement.pickup_index, placement.delivery_index - 1)
  spec (pickup, delivery) = (job.pickup_stop(id), job.delivery_stop(id))
  proof feasibility.adds_one_job(old @stops, pickup, delivery, i, j, id)
  prove every other: Text {
    if other != id { @stops_of(other) == (old self).stops_of(other) }
  } by {
    feasibility.adds_one_job(old @stops, pickup, delivery, i, j, other)
  }

  // The timetable takes up where the search did, so it finds the same trip feasible.
  prove @stops == kept + rest
  proof timetable.feasible_is_on_time(self, travel, now, fixed, feasibility.setting_out(ahead))
}

// Whether one of the stops from `start` up to `end` is the one that a report names.
pub spec fn Route.has_stop(self, job: Str, kind: StopKind, start: Int, end: Int) -> Bool {
  any index in 0..@stops.size {
    start <= index < end and @stops[index].job == job and @stops[index].kind == kind
  }
}

// Reporting a stop again changes nothing, so a courier who got no reply can safely retry.
pub fn Route.finish(edit self, travel: Travel, job: Str, kind: StopKind, now: Moment) {
  spec done = (old @finished_at).size
  spec is_repeat = (old self).has_stop(job, kind, 0, done)
  spec is_next = (old self).has_stop(job, kind, done, done + 1)
  spec is_under_way = now >= (old @shift).starts_at or done > 0 or old @is_departure_final
  claim succeeds == (is_repeat or (is_next and is_under_way))

  // It finishes that one stop, and plans the drive to the next. Nothing else ever changes.
  claim if succeeds and not is_repeat {
    @finished_at == old @finished_at + [now]
      and (@finished_at.size == @stops.size or timetable.is_planned_afresh(self, travel, now))
  } else {
    identical(self, old self)
  }

  claim @stops == old @stops and @is_closed == old @is_closed and @capacity == old @capacity

  if @reported_index(job, kind, now) < @finished_at.size { return }
  @finished_at.push(now)
  @is_departure_final = false
  if @has_unfinished_stop() { @plan_departure(travel, now) }
}

// A courier who is waiting to leave for this stop is heading for it from now.
pub fn Route.set_off(edit self, job: Str, kind: StopKind, now: Moment) {
  spec done = (old @finished_at).size
  spec is_finished = (old self).has_stop(job, kind, 0, done)
  spec is_next = (old self).has_stop(job, kind, done, done + 1)
  spec is_under_way = now >= (old @shift).starts_at or done > 0 or old @is_departure_final
  claim succeeds == (is_finished or (is_next and is_under_way))

  claim if succeeds and not is_finished and (old self).fixed_count(now) == done {
    identical(self, Route { ..old self, sets_off_at: now, is_departure_final: true })
  } else {
    identical(self, old self)
  }

  claim @stops == old @stops and @finished_at == old @finished_at

  if @reported_index(job, kind, now) < @fixed_count(now) { return }
  @sets_off_at = now
  @is_departure_final = true
}

// A report has to name a finished stop, or the next one of a route that has started.
fn Route.reported_index(self, job: Str, kind: StopKind, now: Moment) -> Size {
  index =
    @stops.find_where(stop => stop.job == job and stop.kind == kind) else fail Refusal.unknown_stop
  if index < @finished_at.size { return index }
  if not @has_started(now) { fail Refusal.not_started }
  if index > @finished_at.size { fail Refusal.out_of_order }
  index
}

// It has to be enough for what's on board, and for the load on every leg that's still to come.
pub fn Route.set_capacity(edit self, capacity: Load) {
  claim succeeds == every count in (old @finished_at).size..=(old @stops).size {
    (old @stops)[..count].sum(stop => load_change(stop)) <= capacity
  }

  claim identical(self, if succeeds { Route { ..old self, capacity } } else { old self })

  for count in @finished_at.size..@stops.size + 1 {
    if @load_after(count) > capacity { fail Refusal.overloaded }
  }

  @capacity = capacity
}

pub fn Route.swap_vehicle(edit self, vehicle: Str, capacity: Load) {
  require not @is_closed and vehicle != @vehicle
  claim succeeds == every count in (old @finished_at).size..=(old @stops).size {
    (old @stops)[..count].sum(stop => load_change(stop)) <= capacity
  }

  claim identical(self, if succeeds { Route { ..old self, vehicle, capacity } } else { old self })

  @set_capacity(capacity)
  @vehicle = vehicle
}

pub fn Route.close(edit self) {
  claim succeeds == ((old @finished_at).size == (old @stops).size)
  claim identical(self, if succeeds { Route { ..old self, is_closed: true } } else { old self })

  if @has_unfinished_stop() { fail Refusal.unfinished_stops }
  @is_closed = true
}
