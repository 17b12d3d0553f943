// What "feasible" and "added cost" mean, for claims. It drives a route one stop at a time, and
// shares no arithmetic with the search in insertion.stet.
import ./insertion { Outlook }
import ./job { Job, Stop }
import ./travel { Travel }

// A vehicle as it leaves a location, with what its trip has cost so far.
pub spec data Van { location: Text, time: Moment, load: Int, cost: Int }

pub spec fn setting_out(outlook: Outlook) -> Van {
  Van { location: outlook.location, time: outlook.leaves_at, load: outlook.load, cost: 0 }
}

pub spec fn load_change(stop: Stop) -> Int {
  if stop.kind is :pickup { stop.load } else { -stop.load }
}

// None stands for a trip that has driven an unknown leg, broken a window or been overloaded.
pub spec fn serve(travel: Travel, capacity: Int, van: Van?, stop: Stop) -> Van? {
  before = try van
  leg = try travel.supplied(before.location, stop.visit.location)
  arrives = before.time + Duration.from_seconds(leg.seconds)
  begins = if arrives < stop.visit.opens { stop.visit.opens } else { arrives }
  load = before.load + load_change(stop)
  if begins > stop.visit.closes or load > capacity { return none }
  time = begins + Duration.from_seconds(stop.visit.service_seconds)
  Van { location: stop.visit.location, time, load, cost: before.cost + leg.cost }
}

pub spec fn drive(travel: Travel, capacity: Int, van: Van?, stops: [Stop]) -> Van? {
  if stops.size == 0 { return van }
  drive(travel, capacity, serve(travel, capacity, van, stops[0]), stops[1..])
}

// The trip's cost once `van` has gone on to serve `stops`, or none if that isn't feasible.
pub spec fn trip_cost(travel: Travel, outlook: Outlook, van: Van?, stops: [Stop]) -> Int? {
  done = try drive(travel, outlook.capacity, van, stops)
  if done.time <= outlook.ends_at { done.cost } else { none }
}

// What the first `count` stops cost as they stand, feasible or not. Their legs are all known.
pub spec fn planned_cost(travel: Travel, outlook: Outlook, count: Int) -> Int {
  if count <= 0 or count > outlook.stops.size { return 0 }
  from = if count == 1 { outlook.location } else { outlook.stops[count - 2].visit.location }
  leg = travel.supplied(from, outlook.stops[count - 1].visit.location)
  planned_cost(travel, outlook, count - 1) + (leg?.cost else 0)
}

pub spec fn with_job(stops: [Stop], pickup: Stop, delivery: Stop, i: Int, j: Int) -> [Stop] {
  if not 0 <= i <= j <= stops.size { return stops }
  stops[..i] + [pickup] + stops[i..j] + [delivery] + stops[j..]
}

// What it adds to put the pickup in gap i and the delivery in gap j, or none if that isn't
// feasible.
pub spec fn added_cost(
  travel: Travel,
  outlook: Outlook,
  pickup: Stop,
  delivery: Stop,
  i: Int,
  j: Int,
) -> Int? {
  if not 0 <= i <= j <= outlook.stops.size { return none }
  stops = with_job(outlook.stops, pickup, delivery, i, j)
  total = try trip_cost(travel, outlook, setting_out(outlook), stops)
  total - planned_cost(travel, outlook, outlook.stops.size)
}

pub proof fn failure_is_final(travel: Travel, capacity: Int, stops: [Stop]) {
  claim drive(travel, capacity, none, stops) is none
}

// A feasible trip has no leg with too much on board.
pub proof fn never_overloaded(travel: Travel, capacity: Int, van: Van, stops: [Stop]) {
  require drive(travel, capacity, van, stops) is not none
  claim every count in 1..=stops.size {
    van.load + stops[..count].sum(stop => load_change(stop)) <= capacity
  }

  if stops.size > 0 {
    failure_is_final(travel, capacity, stops[1..])
    if serve(travel, capacity, van, stops[0]) is some(next) {
      never_overloaded(travel, capacity, next, stops[1..])
    }
  }
}

// Two runs of stops that are each within capacity still are, one after the other. The legs to the
// first `start` stops don't count.
pub proof fn loads_join(first: [Stop], second: [Stop], start: Size, capacity: Int) {
  require every count in start..=first.size {
    first[..count].sum(stop => load_change(stop)) <= capacity
  }

  require every count in 1..=second.size {
    first.sum(stop => load_change(stop)) + second[..count].sum(stop => load_change(stop))
      <= capacity
  }

  claim every count in start..=first.size + second.size {
    (first + second)[..count].sum(stop => load_change(stop)) <= capacity
  }
}

// A job's two stops go in once each, in that order, and every other job's stay as they were.
pub proof fn adds_one_job(stops: [Stop], pickup: Stop, delivery: Stop, i: Int, j: Int, id: Str) {
  require 0 <= i <= j <= stops.size and pickup.job == delivery.job

  spec was = stops.filter(stop => stop.job == id)
  spec now = with_job(stops, pickup, delivery, i, j).filter(stop => stop.job == id)
  claim if id != pickup.job { now == was }
  claim if id == pickup.job and was.size == 0 { now == [pickup, delivery] }

  prove stops == stops[..i] + stops[i..j] + stops[j..]
}

// Taking a job's stops out leaves every other job's, and those that come before its first.
pub proof fn removes_one_job(stops: [Stop], id: Str, count: Int) {
  require 0 <= count <= stops.size
  require every stop in stops[..count] { stop.job != id }

  spec rest = stops.filter(stop => stop.job != id)
  claim stops[..count].is_prefix_of(rest)
  claim rest.filter(stop => stop.job == id).size == 0
  claim every other: Text {
    if other != id {
      rest.filter(stop => stop.job == other) == stops.filter(stop => stop.job == other)
    }
  }
}

// A job is loaded before it's unloaded, so taking it out overloads no leg. The legs to the first
// `start` stops don't count.
pub proof fn lighter_without_job(stops: [Stop], id: Str, job: Job, start: Size, capacity: Int) {
  spec own = stops.filter(stop => stop.job == id)
  spec rest = stops.filter(stop => stop.job != id)

  require own.is_prefix_of([job.pickup_stop(id), job.delivery_stop(id)])
  require every count in start..=stops.size {
    stops[..count].sum(stop => load_change(stop)) <= capacity
  }

  claim every count in start..=rest.size {
    rest[..count].sum(stop => load_change(stop)) <= capacity
  }

  claim stops.sum(stop => load_change(stop))
    == own.sum(stop => load_change(stop)) + rest.sum(stop => load_change(stop))

  if stops.size > 0 {
    spec (earlier, last) = (stops[..stops.size - 1], stops[stops.size - 1])
    spec earlier_rest = earlier.filter(stop => stop.job != id)
    lighter_without_job(earlier, id, job, start, capacity)
    if start <= stops.size {
      prove stops[..earlier.size + 1].sum(stop => load_change(stop)) <= capacity
      prove rest.sum(stop => load_change(stop)) <= capacity
    }

    prove every count in 0..rest.size { rest[..count] == earlier_rest[..count] }
  }
}
