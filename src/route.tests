import random
import ./samples { add_job, at, empty_route, job_between, street, visit }

fn Route.locations(self) -> Text { @stops.map(stop => stop.visit.location).join("") }

test "the first stop can move until the route starts, and not after" {
  for (now, expected) in [(99, "1258"), (100, "5812")] {
    var route = empty_route(starts: 100)
    add_job(edit route, "a", job_between("5", "8"), 0)
    add_job(edit route, "b", Job { ..job_between("1", "2"), load: 10 }, now)
    expect route.locations() == expected
  }
}

test "the load that's on board at the fixed stops takes up room" {
  var route = empty_route(capacity: 10)
  add_job(edit route, "a", job_between("1", "8", 6), 0)
  expect route.propose(street(), "b", job_between("2", "3", 4), at(5))?.pickup_index == 1
  expect route.propose(street(), "b", job_between("2", "3", 5), at(5))?.pickup_index == 2
}

test "a courier who hasn't reported their stop can't leave it before now" {
  var route = empty_route()
  add_job(edit route, "a", job_between("1", "8"), 0)
  urgent = Job { load: 1, pickup: visit("2", 0, 100), delivery: visit("3") }
  expect route.propose(street(), "b", urgent, at(90)) is not none
  expect route.propose(street(), "b", urgent, at(91)) is none
}

test "a courier is overdue 30 minutes after the drive, the wait and the work, to the instant" {
  var route = empty_route()
  (opens, due) = each((0, 70), (1_000, 1_020))
  add_job(edit route, "a", Job {
    load: 1,
    pickup: visit("5", opens, service: 20),
    delivery: visit("6"),
  })

  if each(false, true) { route.set_off("a", :pickup, at(0)) }
  expect not route.is_overdue(street(), at(due) + 30m)
  expect route.is_overdue(street(), at(due) + 30m + 1ms)
}

test "an idle courier sets off when the job is confirmed" {
  var route = empty_route()
  add_job(edit route, "a", job_between("1", "2"), 0)
  route.finish(street(), "a", :pickup, at(10))
  route.finish(street(), "a", :delivery, at(20))
  add_job(edit route, "b", job_between("7", "9"), 500)
  expect route.forecast(street(), at(501)).map(it => it.begins_at) == [at(550), at(570)]
}

test "a new job doesn't restart the drive of a courier who is on their way, or start it early" {
  var route = empty_route(starts: 100)
  add_job(edit route, "a", job_between("5", "6"), 0)
  expect route.forecast(street(), at(0)).map(it => it.begins_at) == [at(150), at(160)]
  add_job(edit route, "b", job_between("7", "9"), 140)
  expect route.forecast(street(), at(140)).map(it => it.begins_at)
    == [at(150), at(160), at(170), at(190)]
}

test "lateness blocks a new job only at a stop that can still move" {
  var route = empty_route()
  add_job(
    edit route,
    "a",
    Job { load: 1, pickup: visit("1", 0, 20), delivery: visit("2", 0, 60) },
    0,
  )
  expect route.forecast(street(), at(50)).map(it => it.is_late) == [true, false]
  expect route.propose(street(), "b", job_between("3", "4"), at(50)) is not none
  expect route.propose(street(), "b", job_between("3", "4"), at(51)) is none
}

test "a placement is refused once its room has gone, or if it's been altered" {
  var route = empty_route(capacity: 10)
  add_job(edit route, "a", job_between("1", "8", 4), 0)
  new = job_between("2", "3", 6)
  offer = route.propose(street(), "c", new, at(0)) else panic("it fits")
  for altered in [Placement { ..offer, added_cost: -1 }, Placement { ..offer, pickup_index: 0 }] {
    expect route.confirm(street(), "c", new, altered, at(0)) fails :stale_proposal
  }

  add_job(edit route, "b", job_between("1", "8", 6), 0)
  expect route.confirm(street(), "c", new, offer, at(0)) fails :stale_proposal
}

test "stops are finished in order, once the route has started" {
  var route = empty_route(starts: 100)
  add_job(edit route, "a", job_between("1", "2"), 0)
  expect route.finish(street(), "a", :pickup, at(99)) fails :not_started
  expect route.finish(street(), "a", :delivery, at(100)) fails :out_of_order
  expect route.finish(street(), "b", :pickup, at(100)) fails :unknown_stop
  route.finish(street(), "a", :pickup, at(110))
  route.finish(street(), "a", :pickup, at(115))
  expect route.finished_at == [at(110)]
  expect route.close() fails :unfinished_stops

  route.finish(street(), "a", :delivery, at(120))
  route.close()
  expect route.propose(street(), "b", job_between("3", "4"), at(120)) is none
}

// A courier who drives just as the legs say, and waits while they have time to spare. They pick
// their next stop as they set off, and know nothing of the route's own forecast.
type Courier { location: Int = 0, load: Int = 0, next: Stop? = none, done_at: Int = 0 }

fn Courier.set_off_if_due(edit self, stop: Stop, now: Int) {
  destination = stop.visit.location.to_int() else panic("it's on the street")
  begins = now + 10 * (destination - @location).abs()
  if begins < stop.visit.opens.seconds() { return }
  expect begins <= stop.visit.closes.seconds()
  @location = destination
  @load += if stop.kind is :pickup { stop.load } else { -stop.load }
  @next = stop
  @done_at = begins + stop.visit.service_seconds
}

fn random_visit(edit rng: random.Rng, now: Int) -> job.Visit {
  opens = now + rng.below(150)
  visit("{rng.below(10)}", opens, opens + rng.below(300), rng.below(15))
}

test "over a day of new jobs, a punctual courier keeps every promise" (seed: u32) {
  (roads, capacity, starts, ends) = (street(), 5, 100, 1_500)
  var rng = random.new(seed), route = empty_route(capacity, starts, ends), courier = Courier {}
  for now in 0..=ends {
    if rng.below(25) == 0 {
      (pickup, delivery) = (random_visit(edit rng, now), random_visit(edit rng, now))
      new = Job { load: 1 + rng.below(4), pickup, delivery }
      if route.propose(roads, "{now}", new, at(now)) is some(offer) {
        route.confirm(roads, "{now}", new, offer, at(now))
      }
    }

    while now >= starts {
      if courier.next is some(stop) {
        if courier.done_at > now { break }
        route.finish(street(), stop.job, stop.kind, at(now))
        courier.next = none
      }

      courier.set_off_if_due(route.stops.get(route.finished_at.size) else break, now)
      expect route.is_heading(at(now)) == (courier.next is not none)
      if courier.next is none { break }
      expect 0 <= courier.load <= capacity
    }
  }

  expect route.stops.size > 0 and route.finished_at.size == route.stops.size
  expect courier.load == 0
}

// Its courier has to leave location 0 at 950.
fn route_booked_ahead() -> Route {
  var route = empty_route()
  add_job(edit route, "later", Job {
    load: 1,
    pickup: visit("5", 1_000, 1_000),
    delivery: visit("6"),
  })

  route
}

test "a stop can move until the instant that its courier has to leave" {
  (route, nearby) = (route_booked_ahead(), job_between("0", "0"))
  expect route.propose(street(), "b", nearby, at(950) - 1ms)?.pickup_index == 0
  expect route.propose(street(), "b", nearby, at(950))?.pickup_index == 2
}

test "a job goes ahead of a stop only if that stop's window is still met" {
  route = route_booked_ahead()
  for (service, pickup_index) in [(50, 0), (51, 2)] {
    new = Job { load: 1, pickup: visit("1", service: service), delivery: visit("2") }
    expect route.propose(street(), "b", new, at(900))?.pickup_index == pickup_index
  }
}

test "a clock that's set back frees no stop that the courier didn't have to wait for" {
  var route = empty_route(starts: 100)
  add_job(edit route, "a", job_between("5", "6"), each(100, 200))
  expect route.fixed_count(at(0)) == 1
  route.finish(street(), "a", :pickup, at(300))
  expect route.fixed_count(at(0)) == 2
}

const detour = job_between("1", "2")

// The job `detour`, and then one from 5 to 6. The route starts at 100, and is done at 165.
fn route_with_detour(closes: Int = 10_000, ends: Int = 10_000) -> Route {
  var route = empty_route(starts: 100, ends: ends)
  add_job(edit route, "detour", detour)
  add_job(edit route, "kept", Job {
    load: 1,
    pickup: visit("5"),
    delivery: visit("6", 0, closes, 5),
  })

  route
}

// The street, with these times for the drives from 0 to the detour, and straight to 5.
fn slow_street(to_detour: Int, direct: Int) -> Travel {
  var roads = street()
  roads.set_leg("0", "1", travel.Leg { seconds: to_detour, cost: 1 })
  roads.set_leg("0", "5", travel.Leg { seconds: direct, cost: 5 })
  roads
}

test "a job can be withdrawn until the instant that its courier leaves for it" {
  var route = route_with_detour()
  expect route.withdraw(street(), "detour", detour, at(100)) fails Refusal.under_way
  route.withdraw(street(), "detour", detour, at(100) - 1ms)
  expect route.locations() == "56"
}

test "a withdrawal makes neither a stop nor the route's end late, or later, to the second" {
  var route = each(route_with_detour(closes: 170), route_with_detour(ends: 175))

  // The route has 10 seconds to spare, or is 80 late.
  (to_detour, slowest) = each((10, 60), (100, 140))
  expect route.withdraw(
    slow_street(to_detour, slowest + 1),
    "detour",
    detour,
    at(0),
  ) fails Refusal.breaks_promise
  expect route.locations() == "1256"
  route.withdraw(slow_street(to_detour, slowest), "detour", detour, at(0))
  expect route.locations() == "56"
}

test "a withdrawal names the first leg that it lacks" {
  var route = empty_route(starts: 100), roads = Travel()
  around = job_between("1", "3")
  add_job(edit route, "around", around)
  add_job(edit route, "kept", job_between("2", "4"))
  leg = travel.Leg { seconds: 10, cost: 1 }
  for from in 0..4 { roads.set_leg("{from}", "{from + 1}", leg) }

  expect route.withdraw(roads, "around", around, at(0)) fails MissingLeg { from: "0", to: "2" }
  roads.set_leg("0", "2", leg)
  expect route.withdraw(roads, "around", around, at(0)) fails MissingLeg { from: "2", to: "4" }
  roads.set_leg("2", "4", leg)
  route.withdraw(roads, "around", around, at(0))
  expect route.locations() == "24"
}

// Its legs carry 0, 9, 0, 4 and then nothing. The first `done` of its four stops are finished.
fn heavy_then_light(done: Size) -> Route {
  var route = empty_route(capacity: 10)
  add_job(edit route, "heavy", job_between("1", "2", 9))
  add_job(edit route, "light", job_between("3", "4", 4))
  for stop in copy route.stops[..done] { route.finish(street(), stop.job, stop.kind, at(0)) }
  route
}

test "a new vehicle has to hold what's on board and what's to come, but not what's delivered" {
  (done, needed) = each((0, 9), (1, 9), (2, 4), (3, 4))
  var route = heavy_then_light(done)
  expect route.swap_vehicle("spare", needed - 1) fails :overloaded
  expect route == heavy_then_light(done)
  route.swap_vehicle("spare", needed)
  expect route.vehicle == "spare" and route.capacity == needed
}

test "a new capacity is judged as a new vehicle is" {
  (done, needed) = each((0, 9), (1, 9), (2, 4), (3, 4))
  var route = heavy_then_light(done)
  expect route.set_capacity(needed - 1) fails :overloaded
  expect route == heavy_then_light(done)
  route.set_capacity(needed)
  expect route.capacity == needed
}
