import ./route { Route, max_stops }
import ./samples { add_job, at, empty_route, job_between, street, visit }

// The route takes 6 of its 10 units from location 1 to location 8, by 80 seconds in.
fn busy_route() -> Route {
  var route = empty_route(capacity: 10)
  add_job(edit route, "old", Job { load: 6, pickup: visit("1"), delivery: visit("8", 0, 80) })
  route
}

fn obstacle_to(job: Job, route: Route, now: Int = 0, has_courier: Bool = true) -> Obstacle {
  candidate = Candidate { id: "r", route, has_courier }
  expect planner.choose(street(), [candidate], "new", job, at(now)) is none
  find(street(), candidate, "new", job, at(now))
}

test "room and time are told apart" {
  soon = Job { load: 5, pickup: visit("2", 0, 30), delivery: visit("3") }
  expect obstacle_to(Job { ..soon, load: 11 }, busy_route()).reason == :vehicle_too_small
  expect obstacle_to(soon, busy_route()).reason == :no_room
  expect obstacle_to(Job { ..soon, pickup: visit("2", 0, 19) }, busy_route()).reason == :no_time
}

test "a missing leg is named" {
  expect obstacle_to(job_between("2", "island"), busy_route())
    == Obstacle { reason: :missing_leg, missing_leg: MissingLeg { from: "2", to: "island" } }
}

test "a route that takes no job at all says why" {
  easy = job_between("1", "1")
  expect obstacle_to(easy, busy_route(), now: 11).reason == :route_late
  expect obstacle_to(easy, empty_route(ends: 100), now: 101).reason == :route_late
  expect obstacle_to(easy, busy_route(), has_courier: false).reason == :no_courier

  var closed = empty_route()
  closed.close()
  expect obstacle_to(easy, closed).reason == :closed
}

test "a route takes jobs up to its limit of stops" {
  set_time_limit(120s)
  var full = empty_route()
  for n in 0..max_stops / 2 { add_job(edit full, "{n}", job_between("1", "1")) }
  expect obstacle_to(job_between("1", "1"), full).reason == :route_full
  expect obstacle_to(job_between("1", "1"), full, now: 2_000).reason == :courier_overdue
}
