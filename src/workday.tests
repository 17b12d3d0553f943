// The day for scenes that need exact times. Every leg between D, E, A, B, X and Y takes 10 minutes
// and costs 100. The clock stands still, until a scene sets it.
import json
import server/scenarios { Reply, TestClient, main_host }
import ./scenes {
  Driver, add_driver, add_user, enter_job, leg_body, legs_body, plan_of, proposal_for, report,
  set_clock, signed_in, supply_even_legs, window,
}

// The route `first` has the vehicle red, and starts at D. `second` has blue, and starts at E. Each
// runs from 08:00 to 18:00, with a capacity of 10.
pub data Day { root: TestClient, dispatcher: TestClient, first: Driver, second: Driver }

// It's 09:00, and both routes are empty.
pub fn begin() -> Day {
  // A scene starts just after 09:00, and a change's time doesn't follow so small a step back.
  set_clock("07:00")
  root = signed_in("root")
  supply_even_legs(root, "DEABXY")
  dispatcher = add_user(root, "dan", "dispatcher").client
  first = add_driver(root, "red", 10, "08:00", "18:00", "D")
  second = add_driver(root, "blue", 10, "08:00", "18:00", "E")

  main_host().set_clock_speed(0)
  set_clock("09:00")
  Day { root, dispatcher, first, second }
}

// Also returns a job from A to B with a load of 9, which has just been confirmed on `first`. Its
// pickup should be finished at 09:15.
pub fn begin_heading() -> (Day, Text) {
  day = begin()
  large = enter_job(day.root, 9, window("A", "09:00", "09:30", 300), window("B", "09:00", "22:00"))
  expect plan_of(day.book(large)) == "sets off 09:00, A heading 09:10, B planned 09:25"
  (day, large)
}

pub const only_later = "sets off 14:50, A planned 15:00, B planned 15:10"

// Also returns a job for later, with a load of 4, which `first` is waiting to leave for.
pub fn begin_waiting() -> (Day, Text) {
  day = begin()
  later = day.enter_later_job()
  expect plan_of(day.book(later)) == only_later
  (day, later)
}

pub fn Day.enter_later_job(self) -> Text {
  enter_job(@root, 4, window("A", "15:00", "16:00"), window("B", "15:00", "17:00"))
}

pub fn Day.enter_noon_job(self, load: Int) -> Text {
  enter_job(@root, load, window("X", "12:00", "13:00"), window("Y", "12:00", "14:00"))
}

pub fn Day.set_leg(self, from: Str, to: Str, drive: Duration, cost: Int = 100) {
  expect @root.post("/legs", legs_body([leg_body(from, to, drive.seconds(), cost)])).status() == 204
}

pub fn Day.set_capacity(self, vehicle: Str, capacity: Int) -> Reply {
  @root.put("/vehicles/{vehicle}", json.object().put("capacity", capacity).finish())
}

pub fn Day.confirm(self, job: Str, offer: Str) -> Reply { @root.post("/jobs/{job}/confirm", offer) }

// Confirms whatever is proposed for the job.
pub fn Day.book(self, job: Str) -> Reply { @confirm(job, proposal_for(@root, job)) }

pub fn Day.route(self, driver: Driver) -> Reply { @root.get("/routes/{driver.route}") }

pub fn Day.plan(self, driver: Driver) -> Text { plan_of(@route(driver)) }

// The rest are about the route `first`.

pub fn Day.set_off(self, job: Str, kind: Str) -> Reply {
  scenes.set_off(@first.client, @first.route, job, kind)
}

pub fn Day.finish(self, job: Str, kind: Str) -> Reply {
  report(@first.client, @first.route, job, kind)
}

// Why the job doesn't fit.
pub fn Day.obstacle_to(self, job: Str) -> Text {
  reply = @root.get("/jobs/{job}/proposal?route={@first.route}")
  expect reply.json_at("proposal") == "null"
  reply.text_at("obstacles.0.reason")
}
