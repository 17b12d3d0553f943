// Runs the built server with the largest batch of legs and the longest route, and checks that a
// kill loses nothing. The legs, the user, the route and the jobs are sent in JSON's longest
// spelling. The program's path is in PROGRAM, and its address is in URL.
import exec
import json { Json }
import settings
import web

const stops_per_route = 400
const legs_per_batch = 10_000
const password_bytes = 4_096

data Created is Json { id: Text }
data Session is Json { token: Text }
data NewUser is Json { name: Text, password: Text, role: Text }
data Leg is Json { from: Text, to: Text, seconds: Int, cost: Int }
data Legs is Json { legs: List<Leg> }
data Visit is Json { location: Text, opens: Moment, closes: Moment, service_seconds: Int }
data Job is Json { load: Int, pickup: Visit, delivery: Visit }
data Proposal is Json { route: Text, pickup_index: Int, delivery_index: Int, added_cost: Int }
data Obstacle is Json { reason: Text }
data Answer is Json { proposal: Proposal?, obstacles: List<Obstacle> }
data MoveAnswer is Json { proposal: json.RawJson }
data Stop is Json { job: Text, kind: Text }
data Outcome is Json { is_late: Bool? = none }
data Progress is Json { capacity: Int, overruns: Bool, stops: List<Outcome> }
data Route is Json { vehicle: Text, stops: List<Stop>, sets_off_at: Moment? = none }

data NewRoute is Json {
  vehicle: Text,
  courier: Text,
  start_location: Text,
  starts_at: Moment,
  ends_at: Moment,
}

// Starts the server, and waits until it says that it's ready.
fn start() -> exec.Child {
  program = settings.program("PROGRAM") else panic("PROGRAM isn't set")
  options = exec.Start {
    output: :pipe,
    overrides: exec.any_environment(),
    settings: [
      exec.EnvVar { name: "ADMIN_NAME", value: "root" },
      exec.EnvVar { name: "ADMIN_PASSWORD", value: "a long password" },
    ],
  }

  :started(server) = exec.start(program, options) else panic("the server didn't start")
  if Exec.stream(server, :output)?.next() is none { panic("the server didn't start") }
  server
}

// The same JSON as a wordy client could write it: indented, and with each character of each string
// in six bytes. The strings have to be ASCII, with no escapes of their own.
fn spelled_out(body: Str) -> Text {
  var wordy = "", is_in_string = false
  for byte in json.pretty(body).bytes {
    if byte == '"' { is_in_string = not is_in_string }
    if is_in_string and byte != '"' { wordy.add("\\u{Int(byte).hex(4)}") } else { wordy.push(byte) }
  }

  wordy
}

// Each name is as long as a location's may be.
fn location(number: Int) -> Text { "{number}".pad_start(100, '0') }

// The first 100 locations are all joined to each other, and location 100 leads to each of them.
fn largest_batch(seconds: Int) -> Legs {
  var legs = List<Leg>()
  for index in 0..legs_per_batch {
    (to, step) = (index % 100, index / 100 + 1)
    from = if step < 100 { (to + step) % 100 } else { 100 }
    legs.push(Leg { from: location(from), to: location(to), seconds, cost: (from - to).abs() })
  }

  Legs { legs }
}

// Returns the job's id.
fn enter_job(api: web.Client, number: Int, opens: Moment) -> Text {
  pickup = Visit {
    location: location(number * 7 % 100),
    opens,
    closes: opens + 24h,
    service_seconds: 30,
  }

  delivery = Visit { ..pickup, location: location(number * 13 % 100) }
  api.post_json<Created>("/jobs", spelled_out(json.encode(Job { load: 1, pickup, delivery }))).id
}

// Adds a courier and a vehicle of this name too. Returns the route's id.
fn open_route(api: web.Client, name: Str, password: Str, now: Moment) -> Text {
  _ = api.request("/vehicles/{name}", web.Request { method: "PUT", body: :json(`{"capacity":20}`) })
  new_user = NewUser { name, password, role: "courier" }
  new_route = NewRoute {
    vehicle: name,
    courier: api.post_json<Created>("/users", spelled_out(json.encode(new_user))).id,
    start_location: location(100),
    starts_at: now,
    ends_at: now + 24h,
  }

  api.post_json<Created>("/routes", spelled_out(json.encode(new_route))).id
}

// Makes the move that's proposed, and returns the job's new route.
fn move_job(api: web.Client, job: Str) -> Route {
  proposal = api.get_json<MoveAnswer>("/jobs/{job}/move").proposal
  api.post_json<Route>("/jobs/{job}/move", json.encode(proposal))
}

fn main() {
  url = settings.url("URL") else panic("URL isn't set")
  var api = web.Client { site: web.site(url) }, server = start()
  token = api.post_json<Session>("/login", `{"name":"root","password":"a long password"}`).token
  api.auth = web.bearer_from_secret(copy token, url)

  _ = api.post("/legs", :json(spelled_out(json.encode(largest_batch(60)))))
  (now, password) = (Clock.now(), "a long password".pad_end(password_bytes, '!'))
  route_id = open_route(api, "cat", password, now)

  // The jobs are booked ahead, so the courier waits.
  opens = now.round_down(1s) + 1h
  var confirmed = Route { vehicle: "cat", stops: [] }
  for number in 0..stops_per_route / 2 {
    job = enter_job(api, number, opens)
    proposal = api.get_json<Answer>("/jobs/{job}/proposal").proposal else panic("a job didn't fit")
    confirmed = api.post_json<Route>("/jobs/{job}/confirm", json.encode(proposal))
  }

  if confirmed.stops.size != stops_per_route { panic("a stop is missing") }
  refused = api.get_json<Answer>("/jobs/{enter_job(api, 0, now)}/proposal")
  if refused.obstacles != [Obstacle { reason: "route_full" }] { panic("the route should be full") }

  // The full route gives up a job each way, and has room to take it back at once.
  _ = open_route(api, "cy", password, now)
  first = copy confirmed.stops[0].job
  if move_job(api, first).stops.size != 2 { panic("the job should be on the empty route") }
  if move_job(api, first).stops.size != stops_per_route { panic("the job should be back") }
  shorter = api.post_json<Route>("/jobs/{first}/withdraw", `{}`)
  if shorter.stops != confirmed.stops.filter(stop => stop.job != first) {
    panic("just the job's stops should have gone")
  }

  again = api.get_json<Answer>("/jobs/{first}/proposal?route={route_id}").proposal
  confirmed = api.post_json<Route>("/jobs/{first}/confirm", json.encode(again))

  _ = api.post("/legs", :json(spelled_out(json.encode(largest_batch(120)))))
  slower = api.get_json<Route>("/routes/{route_id}")
  if slower.sets_off_at != opens - 120s { panic("the wait should have moved") }

  var courier = web.Client { site: web.site(url) }
  login = json.object().put("name", "cat").put("password", password).finish()
  courier.auth = web.bearer_from_secret(courier.post_json<Session>("/login", login).token, url)
  heading = courier.post_json<Route>("/routes/{route_id}/set-off", json.encode(slower.stops[0]))
  if not (heading.sets_off_at is some(at) and at <= Clock.now()) {
    panic("the wait should be over")
  }

  if heading.stops != confirmed.stops { panic("a stop has moved") }

  // The route is full and under way, and carries on in a spare.
  _ = api.request("/vehicles/spare", web.Request { method: "PUT", body: :json(`{"capacity":20}`) })
  swap = web.Request { method: "PUT", body: :json(spelled_out(`{"vehicle":"spare"}`)) }
  _ = api.request("/routes/{route_id}/vehicle", swap)
  swapped = Route { ..heading, vehicle: "spare" }

  _ = exec.stop(server, :kill, 0s)
  server = start()
  if api.get_json<Route>("/routes/{route_id}") != swapped { panic("the route has changed") }

  // The slowest legs make it overrun, until its courier reports every stop in time after all.
  _ = api.post("/legs", :json(json.encode(largest_batch(30 * 24 * 3_600))))
  if not api.get_json<Progress>("/routes/{route_id}").overruns { panic("it should overrun") }
  for stop in swapped.stops {
    _ = courier.post("/routes/{route_id}/finish", :json(json.encode(stop)))
  }

  // It has nothing left to carry, so any capacity will do.
  _ = api.request("/vehicles/spare", web.Request { method: "PUT", body: :json(`{"capacity":1}`) })
  in_time = List.filled(stops_per_route, Outcome { is_late: false })
  if api.get_json<Progress>("/routes/{route_id}")
      != Progress { capacity: 1, overruns: false, stops: in_time } {
    panic("the route should be done in time, in a smaller vehicle")
  }

  if exec.stop(server, :term, 10s) is not :exited(0) { panic("the server didn't stop cleanly") }
}
