import random
import ./job { Job, Visit }
import ./samples { at, job_between, street, visit }

// A vehicle at location 0 that has one job to do.
fn outlook_with(planned: Job, capacity: Int = 10, ends: Int = 10_000) -> Outlook {
  stops: List<Stop> = [planned.pickup_stop("old"), planned.delivery_stop("old")]
  Outlook { location: "0", leaves_at: at(0), load: 0, capacity, ends_at: at(ends), stops }
}

fn place(outlook: Outlook, new: Job, roads: Travel = street()) -> (Int, Int, Int)? {
  best = try cheapest(roads, outlook, new.pickup_stop("new"), new.delivery_stop("new"))
  (best.pickup_gap, best.delivery_gap, best.added_cost)
}

test "a job on the way is free, if the load fits on every leg" {
  outlook = outlook_with(job_between("2", "8", 6))
  expect place(outlook, job_between("3", "5", 4)) == (1, 1, 0)
  expect place(outlook, job_between("3", "5", 5)) == (0, 0, 6)
  expect place(outlook, job_between("3", "5", 11)) is none
}

test "waiting and loading count against a later promise, to the second" {
  outlook = outlook_with(Job { load: 1, pickup: visit("2", 0, 20), delivery: visit("8", 0, 100) })
  for (opens, service, pickup_gap) in [(50, 0, 1), (51, 0, 2), (0, 20, 1), (0, 21, 2), (45, 6, 2)] {
    new = Job { load: 1, pickup: visit("3", opens, 10_000, service), delivery: visit("5") }
    expect place(outlook, new)?.0 == pickup_gap
  }
}

test "the last stop has to be finished by the route's end" {
  new = Job { load: 1, pickup: visit("8"), delivery: visit("9", service: 5) }
  expect place(outlook_with(job_between("2", "8"), ends: 95), new) == (1, 2, 1)
  expect place(outlook_with(job_between("2", "8"), ends: 94), new) is none
}

test "a detour that's cheaper than the direct leg saves money" {
  var roads = street()
  roads.set_leg("2", "8", Leg { seconds: 60, cost: 50 })
  expect place(outlook_with(job_between("2", "8")), job_between("3", "5"), roads) == (1, 1, -44)
}

test "a leg that nobody supplied is never driven" {
  expect place(outlook_with(job_between("2", "8")), job_between("3", "island")) is none
}

// The plain version: builds each possible route, and drives all of it.
fn plain_cheapest(roads: Travel, outlook: Outlook, pickup: Stop, delivery: Stop) -> Insertion? {
  var options = List<Insertion>()
  for pickup_gap in 0..=outlook.stops.size {
    for delivery_gap in pickup_gap..=outlook.stops.size {
      var stops = copy outlook.stops
      stops.insert(delivery_gap, delivery)
      stops.insert(pickup_gap, pickup)
      (cost, is_allowed) = plain_trip(roads, outlook, stops)
      added_cost = cost - plain_trip(roads, outlook, outlook.stops).0
      if is_allowed {
        options.push(Insertion { pickup_gap, delivery_gap, added_cost })
      }
    }
  }

  options.min_by(option => option.added_cost)
}

fn plain_trip(roads: Travel, outlook: Outlook, stops: [Stop]) -> (Int, Bool) {
  var here = copy outlook.location, clock = outlook.leaves_at.seconds(), load = outlook.load
  var cost = 0, is_allowed = true
  for stop in stops {
    leg = roads.leg(here, stop.visit.location) else return (0, false)
    here = stop.visit.location
    cost += leg.cost
    clock += leg.seconds
    if clock < stop.visit.opens.seconds() { clock = stop.visit.opens.seconds() }
    if clock > stop.visit.closes.seconds() { is_allowed = false }
    clock += stop.visit.service_seconds
    load += if stop.kind is :pickup { stop.load } else { -stop.load }
    if load > outlook.capacity { is_allowed = false }
  }

  (cost, is_allowed and clock <= outlook.ends_at.seconds())
}

fn random_job(edit rng: random.Rng) -> Job {
  var visits = List<Visit>()
  for _ in 0..2 {
    opens = rng.below(15)
    visits.push(visit("{rng.below(5)}", opens, opens + rng.below(60), rng.below(3)))
  }

  Job { load: 1 + rng.below(3), pickup: visits[0], delivery: visits[1] }
}

// The legs are one-way, some are missing, and a detour may beat the direct leg.
test "the search agrees with trying every route" (seed: u32) {
  var rng = random.new(seed), roads = Travel()
  for from in 0..5 {
    for to in 0..5 {
      leg = Leg { seconds: rng.below(6), cost: rng.below(6) }
      if from != to and rng.below(10) > 0 { roads.set_leg("{from}", "{to}", leg) }
    }
  }

  var stops = List<Stop>()
  for round in 0..30 {
    // A later start or a smaller vehicle can make the route infeasible as it stands.
    outlook = Outlook {
      location: "0",
      leaves_at: at(rng.below(4)),
      load: rng.below(2),
      capacity: 5 + rng.below(2),
      ends_at: at(40 + rng.below(30)),
      stops,
    }

    new = random_job(edit rng)
    (pickup, delivery) = (new.pickup_stop("{round}"), new.delivery_stop("{round}"))
    best = cheapest(roads, outlook, pickup, delivery)
    expect best == plain_cheapest(roads, outlook, pickup, delivery)
    if best is some(found) {
      stops.insert(found.delivery_gap, delivery)
      stops.insert(found.pickup_gap, pickup)
    }
  }
}
