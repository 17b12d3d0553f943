// One shift: its vehicle, its stops in order, and how far the courier has got. This file has the
// saved type and what always holds of it. Each part in route/ has one thing that's done with it.
part route/departure, route/forecast, route/proposal, route/report, route/v1, route/vehicle
part route/withdrawal

import server/store
import ./feasibility { load_change, with_job }
import ./insertion { Outlook }
import ./job { Job, Stop, StopKind, Time }
import ./timetable
import ./travel { Location, MissingLeg, Travel }
import ./vehicle { Load }

// A proposal's work grows with the square of this. Finished stops count too.
pub const max_stops = 400

pub data Shift { start_location: Location, starts_at: Time, ends_at: Time }

// The courier waits until `sets_off_at`, and is then heading for the first stop that isn't
// finished. Once that's saved as final, setting the clock back can't undo it.
pub type Route {
  pub readonly vehicle: Text,
  pub readonly capacity: Load,  // the vehicle's, for as long as the route is open
  pub readonly shift: Shift,
  pub readonly stops: List<Stop> = [],
  pub readonly finished_at: List<Moment> = [],  // for each finished stop, and those come first
  pub readonly sets_off_at: Moment,
  pub readonly is_departure_final: Bool = false,
  pub readonly is_closed: Bool = false,
}
  claim @finished_at.size <= @stops.size
  claim if @is_departure_final { @finished_at.size < @stops.size }

  // Closing a route strands no job.
  claim if @is_closed { @finished_at.size == @stops.size }

  // A courier doesn't set off before their shift.
  claim if @finished_at.is_empty() { @sets_off_at >= @shift.starts_at }

  // The vehicle isn't overloaded by what's on board, or on any leg that's still to come.
  // allow(slow-guard): a route has at most `max_stops` stops.
  claim every count in @finished_at.size..=@stops.size {
    @stops[..count].sum(stop => load_change(stop)) <= @capacity
  }

  // A finished stop stays finished, and stays where it is.
  claim every method {
    (old self).finished_at.is_prefix_of(@finished_at)
      and (old self).stops[..(old self).finished_at.size].is_prefix_of(@stops)
  }

  // A route keeps its shift, and once it's closed it stays so.
  claim every method { @shift == old @shift and (@is_closed or not old @is_closed) }

  // Only an open route gets another vehicle.
  claim every method { @vehicle == old @vehicle or not @is_closed }

pub Route is store.Row {
  version = 2
  removed = ["swapped_after"]
  fn upgrade(take old: RouteV1) -> Route { from_v1(old) }
}

pub Route is Equal

pub fn Route.new(vehicle: Str, capacity: Load, shift: Shift) -> Route {
  Route { vehicle, capacity, shift, sets_off_at: shift.starts_at }
}

pub type Refusal =
  | closed
  | courier_overdue
  | stale_proposal
  | not_started
  | unknown_stop
  | out_of_order
  | unfinished_stops
  | overloaded
  | under_way
  | breaks_promise

pub fn Route.has_unfinished_stop(self) -> Bool { @finished_at.size < @stops.size }

// What's on board after the first `count` stops.
pub fn Route.load_after(self, count: Size) -> Int {
  claim result == @stops[..count].sum(stop => load_change(stop))

  @stops[..count].sum(stop => stop.load_change())
}

fn Route.location_after(self, count: Size) -> Location {
  if count == 0 { @shift.start_location } else { @stops[count - 1].visit.location }
}

pub spec fn Route.stops_of(self, job: Str) -> [Stop] { @stops.filter(stop => stop.job == job) }

// What all of the route's legs cost, at today's prices.
pub fn Route.driving_cost(self, travel: Travel) -> Int {
  claim result == timetable.driving_cost(self, travel, @stops.size)

  var cost = 0
  for index, stop in @stops {
    invariant cost == timetable.driving_cost(self, travel, index)

    cost += travel.known_leg(@location_after(index), stop.visit.location).cost
  }

  cost
}

pub fn Route.close(edit self) {
  claim succeeds == ((old @finished_at).size == (old @stops).size)
  claim identical(self, if succeeds { Route { ..old self, is_closed: true } } else { old self })

  if @has_unfinished_stop() { fail Refusal.unfinished_stops }
  @is_closed = true
}
