// A morning that several scenes begin with. Every leg takes 10 minutes and costs 100. The clock
// stands still, so that times are exact.
import server/scenarios { Reply, TestClient, main_host, move_clock }
import ./scenes {
  Driver, add_driver, enter_job, leg_body, legs_body, plan_of, proposal_for, report, set_clock,
  signed_in, supply_even_legs, window,
}

// The route `first` has the vehicle red, and starts at D. `second` has blue, starts at E and is
// empty. The job `large` has a load of 9, and goes from A to B. `small` has a load of 1, goes the
// same way and is waiting.
pub data Morning { root: TestClient, first: Driver, second: Driver, large: Text, small: Text }

// It's 09:00, and `large` has just been confirmed on `first`. A should be finished at 09:15.
pub fn begin() -> Morning {
  // A scene starts just after 09:00, and a change's time doesn't follow so small a step back.
  set_clock("07:00")
  root = signed_in("root")
  supply_even_legs(root, "DEABXY")
  (first, second) = (
    add_driver(root, "red", 10, "08:00", "18:00", "D"),
    add_driver(root, "blue", 10, "08:00", "18:00", "E"),
  )
  large = enter_job(root, 9, window("A", "09:00", "09:30", 300), window("B", "09:00", "22:00"))
  day = Morning { root, first, second, large, small: enter_job(root, 1, window("A"), window("B")) }

  main_host().set_clock_speed(0)
  set_clock("09:00")
  expect plan_of(day.confirm(large, proposal_for(root, large)))
    == "sets off 09:00, A heading 09:10, B planned 09:25"
  day
}

pub fn set_clock_after(clock: Str, offset: Duration) {
  set_clock(clock)
  move_clock(offset)
}

pub fn Morning.route(self, driver: Driver) -> Reply { @root.get("/routes/{driver.route}") }

pub fn Morning.confirm(self, job: Str, offer: Str) -> Reply {
  @root.post("/jobs/{job}/confirm", offer)
}

// Reports one of the stops of `large`.
pub fn Morning.finish(self, kind: Str) -> Reply {
  report(@first.client, @first.route, @large, kind)
}

pub fn Morning.set_leg(self, from: Str, to: Str, drive: Duration) {
  expect @root.post("/legs", legs_body([leg_body(from, to, drive.seconds(), 100)])).status() == 204
}

// Why the job doesn't fit on the route `first`.
pub fn Morning.obstacle_to(self, job: Str) -> Text {
  reply = @root.get("/jobs/{job}/proposal?route={@first.route}")
  expect reply.json_at("proposal") == "null"
  reply.text_at("obstacles.0.reason")
}
