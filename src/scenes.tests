// Helpers for the tests that run the real server, on a simulated network, disk and clock. A name
// that ends in `_body` builds a request's JSON, and sends nothing. For a scene that needs exact
// times, start from the `Day` in workday.tests.
import json
import time
import server/scenarios { Reply, TestClient, anonymous, as_user, move_clock, power_loss, start }
import ./main

// The server

pub fn with_server(scene: fn()) {
  scenarios.run(main.main, settings: ["ADMIN_NAME=root", "ADMIN_PASSWORD=root password"], scene)
}

pub fn crash_and_restart_at(clock: Str) {
  power_loss()
  set_clock(clock)
  start([])
}

// The clock

// A time such as "10:30", on the day that a scene starts. It starts just after 09:00.
pub fn today(clock: Str) -> Text { "2027-03-01T{clock}:00Z" }

fn on_the_day(clock: Str) -> Moment { time.parse(today(clock)) else panic("it's a time") }

// A scene's clock moves by whole milliseconds, and mustn't fall short.
pub fn set_clock(clock: Str) { move_clock(on_the_day(clock) - Clock.now().round_down(1ms)) }

pub fn set_clock_after(clock: Str, offset: Duration) {
  set_clock(clock)
  move_clock(offset)
}

// Users

pub fn signed_in(name: Str) -> TestClient {
  as_user(name)
    .with_login(anonymous().post("/login", "name={name}&password={name}+password", :form))
}

pub fn user_body(name: Str, role: Str) -> Text {
  json.object().put("name", name).put("password", "{name} password").put("role", role).finish()
}

pub data User { id: Text, client: TestClient }

pub fn add_user(manager: TestClient, name: Str, role: Str) -> User {
  id = manager.post("/users", user_body(name, role)).text_at("id")
  User { id, client: signed_in(name) }
}

// Legs

pub fn leg_body(from: Str, to: Str, seconds: Int, cost: Int) -> Text {
  json.object().put("from", from).put("to", to).put("seconds", seconds).put("cost", cost).finish()
}

pub fn legs_body(legs: [Text]) -> Text { "\{\"legs\":[{legs.join(",")}]}" }

// The locations 0 to 9 along one street. Each block takes a minute and costs 1.
pub fn supply_street(manager: TestClient) {
  var legs = List<Text>()
  for from in 0..10 {
    for to in 0..10 {
      blocks = (from - to).abs()
      if blocks > 0 { legs.push(leg_body("{from}", "{to}", 60 * blocks, blocks)) }
    }
  }

  expect manager.post("/legs", legs_body(legs)).status() == 204
}

// Each letter is a location. Every leg between them takes 10 minutes and costs 100.
pub fn supply_even_legs(manager: TestClient, letters: Str) {
  var legs = List<Text>()
  for from in letters.chars {
    for to in letters.chars {
      if from != to { legs.push(leg_body("{from}", "{to}", 600, 100)) }
    }
  }

  expect manager.post("/legs", legs_body(legs)).status() == 204
}

// Routes

pub fn route_body(
  vehicle: Str,
  courier: Str,
  starts: Str = "09:00",
  ends: Str = "17:00",
  start_location: Str = "0",
) -> Text {
  json.object()
    .put("vehicle", vehicle)
    .put("courier", courier)
    .put("start_location", start_location)
    .put("starts_at", today(starts))
    .put("ends_at", today(ends))
    .finish()
}

pub data Driver { id: Text, client: TestClient, route: Text }

// Adds a courier, a vehicle with the same name, and a route for them.
pub fn add_driver(
  manager: TestClient,
  name: Str,
  capacity: Int,
  starts: Str = "09:00",
  ends: Str = "17:00",
  start_location: Str = "0",
) -> Driver {
  User { id, client } = add_user(manager, name, "courier")
  _ = manager.put("/vehicles/{name}", json.object().put("capacity", capacity).finish())
  opened = manager.post("/routes", route_body(name, id, starts, ends, start_location))
  Driver { id, client, route: opened.text_at("id") }
}

pub fn report(courier: TestClient, route: Str, job: Str, kind: Str) -> Reply {
  courier.post("/routes/{route}/finish", json.object().put("job", job).put("kind", kind).finish())
}

pub fn set_off(courier: TestClient, route: Str, job: Str, kind: Str) -> Reply {
  courier.post("/routes/{route}/set-off", json.object().put("job", job).put("kind", kind).finish())
}

pub fn hand_over(dispatcher: TestClient, route: Str, courier: Str) -> Reply {
  dispatcher.put("/routes/{route}/courier", json.object().put("courier", courier).finish())
}

pub fn swap_vehicle(dispatcher: TestClient, route: Str, vehicle: Str) -> Reply {
  dispatcher.put("/routes/{route}/vehicle", json.object().put("vehicle", vehicle).finish())
}

// Jobs

// A job's pickup or delivery, as JSON.
pub fn window(
  location: Str,
  opens: Str = "09:00",
  closes: Str = "17:00",
  service: Int = 0,
) -> Text {
  json.object()
    .put("location", location)
    .put("opens", today(opens))
    .put("closes", today(closes))
    .put("service_seconds", service)
    .finish()
}

pub fn job_body(load: Int, pickup: Str, delivery: Str) -> Text {
  "\{\"load\":{load},\"pickup\":{pickup},\"delivery\":{delivery}}"
}

// `pickup` and `delivery` each come from `window`. Returns the job's id, as the next two do.
pub fn enter_job(dispatcher: TestClient, load: Int, pickup: Str, delivery: Str) -> Text {
  dispatcher.post("/jobs", job_body(load, pickup, delivery)).text_at("id")
}

// Both of its windows are from 09:00 to 17:00.
pub fn enter_all_day_job(dispatcher: TestClient, from: Str, to: Str, load: Int = 1) -> Text {
  enter_job(dispatcher, load, window(from), window(to))
}

// Enters such a job, and confirms what's proposed for it.
pub fn book_all_day_job(dispatcher: TestClient, from: Str, to: Str, load: Int = 1) -> Text {
  job = enter_all_day_job(dispatcher, from, to, load)
  expect dispatcher.post("/jobs/{job}/confirm", proposal_for(dispatcher, job)).status() == 200
  job
}

// Asks the server, and returns JSON that can be sent back to confirm the job.
pub fn proposal_for(dispatcher: TestClient, job: Str) -> Text {
  dispatcher.get("/jobs/{job}/proposal").json_at("proposal")
}

// A proposal that puts the job's two stops side by side.
pub fn proposal_body(route: Str, pickup_index: Int, added_cost: Int) -> Text {
  proposal_fields(route, pickup_index, added_cost).finish()
}

// A move that does the same on `to_route`, where it adds 200.
pub fn move_body(
  from_route: Str,
  to_route: Str,
  pickup_index: Int = 0,
  saved_cost: Int = 200,
) -> Text {
  proposal_fields(to_route, pickup_index, 200)
    .put("from_route", from_route)
    .put("saved_cost", saved_cost)
    .finish()
}

fn proposal_fields(route: Str, pickup_index: Int, added_cost: Int) -> json.Writer {
  json.object()
    .put("route", route)
    .put("pickup_index", pickup_index)
    .put("delivery_index", pickup_index + 1)
    .put("added_cost", added_cost)
}

// Reading replies

// The error code of a reply, which has to be a 409.
pub fn conflict(reply: Reply) -> Text {
  expect reply.status() == 409
  reply.text_at("error")
}

// The field that a reply objects to, which has to be a 400.
pub fn bad_field(reply: Reply) -> Text {
  expect reply.status() == 400
  reply.text_at("field")
}

// The route and the reason, of a reply that has to have no proposal and one obstacle.
pub fn only_obstacle(reply: Reply) -> (Text, Text) {
  expect reply.json_at("proposal") == "null" and reply.int_at("obstacles.size") == 1
  (reply.text_at("obstacles.0.route"), reply.text_at("obstacles.0.reason"))
}

pub fn moment_at(reply: Reply, path: Str) -> Moment {
  time.parse(reply.text_at(path)) else panic("{path} isn't a time")
}

// When the courier sets off, and then each stop's location, status and expected time.
pub fn plan_of(shown: Reply) -> Text {
  var plan = "sets off {clock_at(shown, "sets_off_at")}"
  for index in 0..shown.int_at("stops.size") {
    (at, status) = ("stops.{index}", shown.text_at("stops.{index}.status"))
    plan += ", {shown.text_at("{at}.location")} {status}"
    if status != "finished" { plan += " {clock_at(shown, "{at}.expected.begins_at")}" }
  }

  plan
}

// A request takes a moment, so this allows for less than a second after the minute.
fn clock_at(reply: Reply, path: Str) -> Text {
  clock = reply.text_at(path)[11..16]
  expect moment_at(reply, path).round_down(1s) == on_the_day(clock)
  clock
}
