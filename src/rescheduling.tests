// Withdrawing and moving jobs, on the whole server. Every leg takes 10 minutes and costs 100. The
// clock stands still, so that times are exact.
import tasks
import server/scenarios { Reply, TestClient, main_host, move_clock, power_loss, start, stored_rows }
import ./scenes {
  Driver, add_day_driver, add_user, conflict, enter, leg_body, legs_body, plan_of, proposal_for,
  report, set_clock, set_off, signed_in, supply_even_legs, window, with_server,
}

// The route `first` starts at D, and has both jobs. `second` starts at E, and is empty. The job
// `noon` goes from X to Y, and `later` from A to B.
data Day {
  root: TestClient,
  dispatcher: TestClient,
  first: Driver,
  second: Driver,
  noon: Text,
  later: Text,
}

const both_jobs =
  "sets off 11:50, X planned 12:00, Y planned 12:10, A planned 15:00, B planned 15:10"

const only_noon = "sets off 11:50, X planned 12:00, Y planned 12:10"
const only_later = "sets off 14:50, A planned 15:00, B planned 15:10"

fn book_day() -> Day {
  // A scene starts just after 09:00, and a change's time doesn't follow so small a step back.
  set_clock("07:00")
  root = signed_in("root")
  supply_even_legs(root, "DEABXY")
  dispatcher = add_user(root, "dan", "dispatcher").client
  (first, second) = (add_day_driver(root, "cat", "D"), add_day_driver(root, "cy", "E"))
  later = enter(root, 4, window("A", "15:00", "16:00"), window("B", "15:00", "17:00"))
  noon = enter(root, 4, window("X", "12:00", "13:00"), window("Y", "12:00", "14:00"))

  main_host().set_clock_speed(0)
  set_clock("09:00")
  for job in [later, noon] {
    _ = root.post("/jobs/{job}/confirm", proposal_for(root, job))
  }

  day = Day { root, dispatcher, first, second, noon, later }
  expect day.plan(first) == both_jobs
  day
}

fn Day.route(self, driver: Driver) -> Reply { @root.get("/routes/{driver.route}") }

fn Day.plan(self, driver: Driver) -> Text { plan_of(@route(driver)) }

fn Day.set_leg(self, from: Str, to: Str, drive: Duration, cost: Int = 100) {
  expect @root.post("/legs", legs_body([leg_body(from, to, drive.seconds(), cost)])).status() == 204
}

fn Day.withdraw(self, job: Str) -> Reply { @dispatcher.post("/jobs/{job}/withdraw", "") }

test "a job that's withdrawn is waiting again, and leaves no trace on its route" with scenarios {
  with_server(() => {
    day = book_day()
    (courier, route) = (day.first.client, day.first.route)
    expect courier.post("/jobs/{day.noon}/withdraw", "").status() == 403
    withdrawn = day.withdraw(day.noon)
    expect plan_of(withdrawn) == only_later
    expect courier.get("/routes/{route}").body == withdrawn.body
    expect not courier.get("/routes").contains(day.noon)

    expect day.root.get("/jobs/{day.noon}").json_at("route") == "null"
    expect day.root.get("/jobs?is_confirmed=false").text_at("items.0.id") == day.noon
    expect proposal_for(day.root, day.noon)
      == "\{\"route\":\"{route}\",\"pickup_index\":0,\"delivery_index\":1,\"added_cost\":200}"

    expect conflict(day.withdraw(day.noon)) == "not_confirmed"
    expect conflict(report(courier, route, day.noon, "pickup")) == "unknown_stop"
    expect day.root.delete("/jobs/{day.noon}").status() == 204
    expect day.withdraw(day.noon).status() == 404

    emptied = day.withdraw(day.later)
    expect emptied.int_at("stops.size") == 0 and not emptied.contains("sets_off_at")
    expect day.root.post("/routes/{route}/close", "").status() == 204
  })
}

test "a job can be withdrawn a second before its courier has to leave" with scenarios {
  with_server(() => {
    day = book_day()
    set_clock("11:50")
    move_clock(-1s)
    expect plan_of(day.withdraw(day.noon)) == only_later
  })
}

test "a job that's under way can't be withdrawn, though a later one can" with scenarios {
  with_server(() => {
    day = book_day()
    set_clock("11:50")
    expect conflict(day.withdraw(day.noon)) == "under_way"
    expect plan_of(day.withdraw(day.later)) == "sets off 11:50, X heading 12:00, Y planned 12:10"

    for kind in ["pickup", "delivery"] {
      expect report(day.first.client, day.first.route, day.noon, kind).status() == 200
      expect conflict(day.withdraw(day.noon)) == "under_way"
    }

    expect day.root.post("/routes/{day.first.route}/close", "").status() == 204
    expect conflict(day.withdraw(day.noon)) == "under_way"
  })
}

test "a withdrawal is refused if the direct leg is too slow for a promise" with scenarios {
  with_server(() => {
    day = book_day()
    day.set_leg("D", "A", 7h + 1s)
    rows = stored_rows()
    expect conflict(day.withdraw(day.noon)) == "breaks_promise"
    expect stored_rows() == rows

    day.set_leg("D", "A", 7h)
    withdrawn = day.withdraw(day.noon)
    expect plan_of(withdrawn) == "sets off 09:00, A heading 16:00, B planned 16:10"
    expect withdrawn.json_at("stops.0.expected.is_late") == "false"
  })
}

test "a withdrawal's refusal names the leg that's missing" with scenarios {
  with_server(() => {
    day = book_day()
    third = add_day_driver(day.root, "di", "F")
    day.set_leg("F", "X", 10m, 1)
    for job in [day.noon, day.later] { _ = day.withdraw(job) }
    for job in [day.noon, day.later] {
      offer = day.root.get("/jobs/{job}/proposal?route={third.route}").json_at("proposal")
      _ = day.root.post("/jobs/{job}/confirm", offer)
    }

    refused = day.withdraw(day.noon)
    expect conflict(refused) == "missing_leg"
    expect refused.json_at("missing_leg") == `{"from":"F","to":"A"}`
    expect day.plan(third) == both_jobs
  })
}
