// Helpers for the tests that run the real server, on a simulated network, disk and clock.
import json
import time
import server/scenarios { Reply, TestClient, anonymous, as_user, move_clock }
import ./main

pub fn with_server(scene: fn()) {
  scenarios.run(main.main, settings: ["ADMIN_NAME=root", "ADMIN_PASSWORD=root password"], scene)
}

pub fn signed_in(name: Str) -> TestClient {
  as_user(name)
    .with_login(anonymous().post("/login", "name={name}&password={name}+password", :form))
}

pub fn user_body(name: Str, role: Str) -> Text {
  json.object().put("name", name).put("password", "{name} password").put("role", role).finish()
}

pub data User { id: Text, client: TestClient }

pub fn add_user(manager: TestClient, name: Str, role: Str) -> User {
  id = manager.post("/users", user_body(name, role)).text_at("id")
  User { id, client: signed_in(name) }
}

// A time such as "10:30", on the day that a scene starts. It starts just after 09:00.
pub fn today(clock: Str) -> Text { "2027-03-01T{clock}:00Z" }

pub fn moment_at(reply: Reply, path: Str) -> Moment {
  time.parse(reply.text_at(path)) else panic("{path} isn't a time")
}

pub fn window(
  location: Str,
  opens: Str = "09:00",
  closes: Str = "17:00",
  service: Int = 0,
) -> Text {
  json.object()
    .put("location", location)
    .put("opens", today(opens))
    .put("closes", today(closes))
    .put("service_seconds", service)
    .finish()
}

pub fn job_body(load: Int, pickup: Str, delivery: Str) -> Text {
  "\{\"load\":{load},\"pickup\":{pickup},\"delivery\":{delivery}}"
}

pub fn route_body(vehicle: Str, courier: Str, starts: Str = "09:00", ends: Str = "17:00") -> Text {
  json.object()
    .put("vehicle", vehicle)
    .put("courier", courier)
    .put("start_location", "0")
    .put("starts_at", today(starts))
    .put("ends_at", today(ends))
    .finish()
}

pub data Driver { id: Text, client: TestClient, route: Text }

// Adds a courier, a vehicle with the same name, and a route for them that starts at location 0.
pub fn add_driver(manager: TestClient, name: Str, capacity: Int, starts: Str = "09:00") -> Driver {
  User { id, client } = add_user(manager, name, "courier")
  _ = manager.put("/vehicles/{name}", json.object().put("capacity", capacity).finish())
  Driver { id, client, route: manager.post("/routes", route_body(name, id, starts)).text_at("id") }
}

// The locations 0 to 9 along one street. Each block takes a minute and costs 1.
pub fn supply_street(manager: TestClient) {
  var legs = List<Text>()
  for from in 0..10 {
    for to in 0..10 {
      blocks = (from - to).abs()
      if blocks > 0 { legs.push(leg_body("{from}", "{to}", 60 * blocks, blocks)) }
    }
  }

  expect manager.post("/legs", legs_body(legs)).status() == 204
}

pub fn leg_body(from: Str, to: Str, seconds: Int, cost: Int) -> Text {
  json.object().put("from", from).put("to", to).put("seconds", seconds).put("cost", cost).finish()
}

pub fn legs_body(legs: [Text]) -> Text { "\{\"legs\":[{legs.join(",")}]}" }

pub fn enter_job(dispatcher: TestClient, from: Str, to: Str, load: Int = 1) -> Text {
  dispatcher.post("/jobs", job_body(load, window(from), window(to))).text_at("id")
}

pub fn proposal_for(dispatcher: TestClient, job: Str) -> Text {
  dispatcher.get("/jobs/{job}/proposal").json_at("proposal")
}

// Enters a job and confirms what's proposed for it. Returns the job's id.
pub fn book_job(dispatcher: TestClient, from: Str, to: Str, load: Int = 1) -> Text {
  job = enter_job(dispatcher, from, to, load)
  expect dispatcher.post("/jobs/{job}/confirm", proposal_for(dispatcher, job)).status() == 200
  job
}

pub fn report(courier: TestClient, route: Str, job: Str, kind: Str) -> Reply {
  courier.post("/routes/{route}/finish", json.object().put("job", job).put("kind", kind).finish())
}

pub fn set_off(courier: TestClient, route: Str, job: Str, kind: Str) -> Reply {
  courier.post("/routes/{route}/set-off", json.object().put("job", job).put("kind", kind).finish())
}

pub fn hand_over(dispatcher: TestClient, route: Str, courier: Str) -> Reply {
  dispatcher.put("/routes/{route}/courier", json.object().put("courier", courier).finish())
}

pub fn swap_vehicle(dispatcher: TestClient, route: Str, vehicle: Str) -> Reply {
  dispatcher.put("/routes/{route}/vehicle", json.object().put("vehicle", vehicle).finish())
}

fn on_the_day(clock: Str) -> Moment { time.parse(today(clock)) else panic("it's a time") }

// A scene's clock moves by whole milliseconds, and mustn't fall short.
pub fn set_clock(clock: Str) { move_clock(on_the_day(clock) - Clock.now().round_down(1ms)) }

pub fn enter(dispatcher: TestClient, load: Int, pickup: Str, delivery: Str) -> Text {
  dispatcher.post("/jobs", job_body(load, pickup, delivery)).text_at("id")
}

// When the courier sets off, and then each stop's location, status and expected time.
pub fn plan_of(shown: Reply) -> Text {
  var plan = "sets off {clock_at(shown, "sets_off_at")}"
  for index in 0..shown.int_at("stops.size") {
    (at, status) = ("stops.{index}", shown.text_at("stops.{index}.status"))
    plan += ", {shown.text_at("{at}.location")} {status}"
    if status != "finished" { plan += " {clock_at(shown, "{at}.expected.begins_at")}" }
  }

  plan
}

// A request takes a moment, so this allows for less than a second after the minute.
fn clock_at(reply: Reply, path: Str) -> Text {
  clock = reply.text_at(path)[11..16]
  expect moment_at(reply, path).round_down(1s) == on_the_day(clock)
  clock
}

pub fn conflict(reply: Reply) -> Text {
  expect reply.status() == 409
  reply.text_at("error")
}

// Each letter is a location. Every leg between them takes 10 minutes and costs 100.
pub fn supply_even_legs(manager: TestClient, letters: Str) {
  var legs = List<Text>()
  for from in letters.chars {
    for to in letters.chars {
      if from != to { legs.push(leg_body("{from}", "{to}", 600, 100)) }
    }
  }

  expect manager.post("/legs", legs_body(legs)).status() == 204
}

// Like `add_driver`, but the route runs from 08:00 to 18:00, with a capacity of 10.
pub fn add_day_driver(manager: TestClient, name: Str, start_location: Str) -> Driver {
  User { id, client } = add_user(manager, name, "courier")
  _ = manager.put("/vehicles/{name}", `{"capacity":10}`)
  shift = json.object()
    .put("vehicle", name)
    .put("courier", id)
    .put("start_location", start_location)
    .put("starts_at", today("08:00"))
    .put("ends_at", today("18:00"))
    .finish()
  Driver { id, client, route: manager.post("/routes", shift).text_at("id") }
}

// The server has this data folder, and hasn't been started.
pub fn with_saved_data(files: [(Str, [u8])], scene: fn()) {
  scenarios.run(main.main, autostart: false, () => {
    for (name, bytes) in files { scenarios.write_file("data/{name}", bytes) }
    scene()
  })
}
