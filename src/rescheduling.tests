// Withdrawing and moving jobs, on the whole server. Every leg takes 10 minutes and costs 100. The
// clock stands still, so that times are exact.
import json
import tasks
import server/scenarios { Reply, TestClient, main_host, move_clock, power_loss, start, stored_rows }
import ./scenes {
  Driver, add_driver, add_user, conflict, enter_job, leg_body, legs_body, move_body, plan_of,
  proposal_body, proposal_for, report, set_clock, set_off, signed_in, supply_even_legs, window,
  with_server,
}

// The route `first` starts at D, and has both jobs. `second` starts at E, and is empty. The job
// `noon` goes from X to Y, and `later` from A to B.
data Day {
  root: TestClient,
  dispatcher: TestClient,
  first: Driver,
  second: Driver,
  noon: Text,
  later: Text,
}

const both_jobs =
  "sets off 11:50, X planned 12:00, Y planned 12:10, A planned 15:00, B planned 15:10"

const only_noon = "sets off 11:50, X planned 12:00, Y planned 12:10"
const only_later = "sets off 14:50, A planned 15:00, B planned 15:10"

fn book_day() -> Day {
  // A scene starts just after 09:00, and a change's time doesn't follow so small a step back.
  set_clock("07:00")
  root = signed_in("root")
  supply_even_legs(root, "DEABXY")
  dispatcher = add_user(root, "dan", "dispatcher").client
  (first, second) = (
    add_driver(root, "cat", 10, "08:00", "18:00", "D"),
    add_driver(root, "cy", 10, "08:00", "18:00", "E"),
  )
  later = enter_job(root, 4, window("A", "15:00", "16:00"), window("B", "15:00", "17:00"))
  noon = enter_job(root, 4, window("X", "12:00", "13:00"), window("Y", "12:00", "14:00"))

  main_host().set_clock_speed(0)
  set_clock("09:00")
  for job in [later, noon] {
    _ = root.post("/jobs/{job}/confirm", proposal_for(root, job))
  }

  day = Day { root, dispatcher, first, second, noon, later }
  expect day.plan(first) == both_jobs
  day
}

fn Day.route(self, driver: Driver) -> Reply { @root.get("/routes/{driver.route}") }

fn Day.plan(self, driver: Driver) -> Text { plan_of(@route(driver)) }

fn Day.set_leg(self, from: Str, to: Str, drive: Duration, cost: Int = 100) {
  expect @root.post("/legs", legs_body([leg_body(from, to, drive.seconds(), cost)])).status() == 204
}

fn Day.withdraw(self, job: Str) -> Reply { @dispatcher.post("/jobs/{job}/withdraw", "") }

fn Day.ask_to_move(self, job: Str, to_route: Str = "") -> Reply {
  @dispatcher.get(
    if to_route == "" { "/jobs/{job}/move" } else { "/jobs/{job}/move?route={to_route}" }
  )
}

fn Day.offer(self, job: Str, to_route: Str = "") -> Text {
  @ask_to_move(job, to_route).json_at("proposal")
}

fn Day.move(self, job: Str, offer: Str) -> Reply { @dispatcher.post("/jobs/{job}/move", offer) }

// The route and the reason.
fn only_obstacle(reply: Reply) -> (Text, Text) {
  expect reply.json_at("proposal") == "null" and reply.int_at("obstacles.size") == 1
  (reply.text_at("obstacles.0.route"), reply.text_at("obstacles.0.reason"))
}

test "a job that's withdrawn is waiting again, and leaves no trace on its route" with scenarios {
  with_server(() => {
    day = book_day()
    (courier, route) = (day.first.client, day.first.route)
    expect courier.post("/jobs/{day.noon}/withdraw", "").status() == 403
    withdrawn = day.withdraw(day.noon)
    expect plan_of(withdrawn) == only_later
    expect courier.get("/routes/{route}").body == withdrawn.body
    expect not courier.get("/routes").contains(day.noon)

    expect day.root.get("/jobs/{day.noon}").json_at("route") == "null"
    expect day.root.get("/jobs?is_confirmed=false").text_at("items.0.id") == day.noon
    expect proposal_for(day.root, day.noon) == proposal_body(route, 0, 200)

    expect conflict(day.withdraw(day.noon)) == "not_confirmed"
    expect conflict(report(courier, route, day.noon, "pickup")) == "unknown_stop"
    expect day.root.delete("/jobs/{day.noon}").status() == 204
    expect day.withdraw(day.noon).status() == 404

    emptied = day.withdraw(day.later)
    expect emptied.int_at("stops.size") == 0 and not emptied.contains("sets_off_at")
    expect day.root.post("/routes/{route}/close", "").status() == 204
  })
}

test "a job can be withdrawn a second before its courier has to leave" with scenarios {
  with_server(() => {
    day = book_day()
    set_clock("11:50")
    move_clock(-1s)
    expect plan_of(day.withdraw(day.noon)) == only_later
  })
}

test "a job that's under way can't be withdrawn, though a later one can" with scenarios {
  with_server(() => {
    day = book_day()
    set_clock("11:50")
    expect conflict(day.withdraw(day.noon)) == "under_way"
    expect conflict(day.ask_to_move(day.noon)) == "under_way"
    expect plan_of(day.withdraw(day.later)) == "sets off 11:50, X heading 12:00, Y planned 12:10"

    for kind in ["pickup", "delivery"] {
      expect report(day.first.client, day.first.route, day.noon, kind).status() == 200
      expect conflict(day.withdraw(day.noon)) == "under_way"
    }

    expect day.root.post("/routes/{day.first.route}/close", "").status() == 204
    expect conflict(day.withdraw(day.noon)) == "under_way"
  })
}

test "a withdrawal is refused if the direct leg is too slow for a promise" with scenarios {
  with_server(() => {
    day = book_day()
    day.set_leg("D", "A", 7h + 1s)
    rows = stored_rows()
    expect conflict(day.withdraw(day.noon)) == "breaks_promise"
    expect conflict(day.ask_to_move(day.noon)) == "breaks_promise"
    expect conflict(day.move(day.noon, move_body(day.first.route, day.second.route)))
      == "breaks_promise"
    expect stored_rows() == rows

    day.set_leg("D", "A", 7h)
    withdrawn = day.withdraw(day.noon)
    expect plan_of(withdrawn) == "sets off 09:00, A heading 16:00, B planned 16:10"
    expect withdrawn.json_at("stops.0.expected.is_late") == "false"
  })
}

test "a withdrawal's refusal names the leg that's missing" with scenarios {
  with_server(() => {
    day = book_day()
    third = add_driver(day.root, "di", 10, "08:00", "18:00", "F")
    day.set_leg("F", "X", 10m)
    for (job, pickup_index) in [(day.noon, 0), (day.later, 2)] {
      offer = day.offer(job, third.route)
      expect offer == move_body(day.first.route, third.route, pickup_index)
      expect day.move(job, offer).status() == 200
    }

    back = move_body(third.route, day.first.route)
    for refused in [day.withdraw(day.noon), day.ask_to_move(day.noon), day.move(day.noon, back)] {
      expect conflict(refused) == "missing_leg"
      expect refused.json_at("missing_leg") == `{"from":"F","to":"A"}`
    }

    expect day.plan(third) == both_jobs
  })
}

test "a job is moved once, and only for the saving that was offered" with scenarios {
  with_server(() => {
    day = book_day()
    (from, to) = (day.first.route, day.second.route)
    expect conflict(day.ask_to_move(day.noon, from)) == "same_route"
    stale = day.offer(day.noon)
    expect stale == move_body(from, to)

    day.set_leg("Y", "A", 10m, 150)
    (rows, job) = (stored_rows(), day.root.get("/jobs/{day.noon}").body)
    expect conflict(day.move(day.noon, stale)) == "stale_proposal"
    offer = day.offer(day.noon)
    expect offer == move_body(from, to, saved_cost: 250)
    expect stored_rows() == rows

    keyed = day.dispatcher.with_header("idempotency-key", "k")
    moved = keyed.post("/jobs/{day.noon}/move", offer)
    power_loss()
    start([])
    expect day.route(day.second).body == moved.body
    expect day.plan(day.first) == only_later and day.plan(day.second) == only_noon
    expect day.root.get("/jobs/{day.noon}").body == job.replace(from, to)
    expect conflict(day.move(day.noon, offer)) == "stale_proposal"
    expect keyed.post("/jobs/{day.noon}/move", offer).body == moved.body

    expect not day.first.client.get("/routes").contains(day.noon)
    expect conflict(set_off(day.first.client, from, day.noon, "pickup")) == "unknown_stop"
    expect conflict(day.root.get("/jobs/{day.noon}/proposal")) == "already_confirmed"
    expect conflict(day.root.delete("/jobs/{day.noon}")) == "already_confirmed"
  })
}

test "a move is offered even if the old route would cost more" with scenarios {
  with_server(() => {
    day = book_day()
    day.set_leg("D", "A", 10m, 1_000)
    offer = day.offer(day.noon)
    expect offer == move_body(day.first.route, day.second.route, saved_cost: -700)
    expect plan_of(day.move(day.noon, offer)) == only_noon
  })
}

test "a van that's held up gives a job to one that's in time for it" with scenarios {
  with_server(() => {
    day = book_day()
    set_clock("12:00")
    day.set_leg("D", "X", 5h)
    held_up = "sets off 11:50, X heading 16:50, Y planned 17:00"
    expect day.plan(day.first) == "{held_up}, A planned 17:10, B planned 17:20"
    expect not day.route(day.first).body.contains(`"is_late":false`)

    offer = day.offer(day.later)
    expect offer == move_body(day.first.route, day.second.route)
    moved = day.move(day.later, offer)
    expect plan_of(moved) == only_later and moved.json_at("stops.0.expected.is_late") == "false"
    expect day.plan(day.first) == held_up
  })
}

test "setting off ties a job to its courier, and being disabled doesn't" with scenarios {
  with_server(() => {
    day = book_day()
    offer = day.offer(day.noon)
    expect set_off(day.first.client, day.first.route, day.noon, "pickup").status() == 200
    expect conflict(day.move(day.noon, offer)) == "under_way"

    expect day.root.post("/users/{day.first.id}/disable", "").status() == 204
    expect plan_of(day.move(day.later, day.offer(day.later))) == only_later
    expect only_obstacle(day.ask_to_move(day.later)) == (day.first.route, "no_courier")
  })
}

test "a move's refusals come in order, and leave the job where it was" with scenarios {
  with_server(() => {
    day = book_day()
    (from, to) = (day.first.route, day.second.route)
    waiting = enter_job(day.root, 1, window("A"), window("B"))
    expect day.ask_to_move("unknown").status() == 404
    expect day.move("unknown", move_body(from, to)).status() == 404
    expect conflict(day.ask_to_move(waiting)) == "not_confirmed"
    expect conflict(day.move(waiting, move_body(from, to))) == "stale_proposal"

    set_clock("11:50")
    before = day.route(day.first).body
    for wrong in [to, "unknown"] {
      expect conflict(day.move(day.noon, move_body(wrong, from))) == "stale_proposal"
    }

    for wrong in [from, "unknown"] {
      expect conflict(day.ask_to_move(day.noon, wrong)) == "under_way"
      expect conflict(day.move(day.noon, move_body(from, wrong))) == "under_way"
    }

    expect day.ask_to_move(day.later, "unknown").status() == 404
    expect conflict(day.move(day.later, move_body(from, to, pickup_index: 1))) == "stale_proposal"

    // Each of these has the wrong saving too.
    expect conflict(day.move(day.later, move_body(from, from, saved_cost: 0))) == "same_route"
    expect day.move(day.later, move_body(from, "unknown", saved_cost: 0)).status() == 404
    _ = day.root.post("/routes/{to}/close", "")
    expect conflict(day.move(day.later, move_body(from, to, saved_cost: 0))) == "closed"
    _ = day.root.post("/users/{day.second.id}/disable", "")
    expect conflict(day.move(day.later, move_body(from, to, saved_cost: 0))) == "no_courier"

    expect only_obstacle(day.ask_to_move(day.later, to)) == (to, "closed")
    expect day.ask_to_move(day.later).body == `{"proposal":null,"obstacles":[]}`
    expect day.route(day.first).body == before
    expect day.root.get("/jobs/{day.later}").text_at("route") == from
  })
}

test "a confirmation and a move can't both take the same spare room" with scenarios {
  with_server(() => {
    day = book_day()
    heavy = enter_job(day.root, 7, window("A", "15:00", "15:00"), window("B", "17:00", "17:00"))
    (proposal, offer) = (proposal_for(day.root, heavy), day.offer(day.later))
    replies = simulate(only: [], () => tasks.map_index(2, i => {
      if i == 0 {
        day.root.post("/jobs/{heavy}/confirm", proposal)
      } else {
        day.move(day.later, offer)
      }
    }))

    if replies[0].status() == 200 {
      expect conflict(replies[1]) == "stale_proposal" and day.plan(day.first) == both_jobs
      expect only_obstacle(day.ask_to_move(day.later)) == (day.second.route, "no_room")
    } else {
      expect conflict(replies[0]) == "stale_proposal" and plan_of(replies[1]) == only_later
      expect day.plan(day.first) == only_noon
    }
  })
}

// Returns the job's route, having checked that it's the only one with the job's stops.
fn Day.holder_of(self, job: Str) -> Text? {
  (shown, routes) = (@root.get("/jobs/{job}"), @root.get("/routes"))
  holder = if shown.json_at("route") == "null" { none } else { some(shown.text_at("route")) }
  for index in 0..routes.int_at("items.size") {
    is_holder = holder == routes.text_at("items.{index}.id")
    expect routes.json_at("items.{index}.stops").count(job) == if is_holder { 2 } else { 0 }
  }

  holder
}

// A request that takes the job `noon` off the first route, and the route that it leaves it on.
data Removal { path: Text, body: Text, holder: Text? }

fn Day.removals(self) -> List<Removal> {
  [
    Removal { path: "/jobs/{@noon}/withdraw", body: "", holder: none },
    Removal { path: "/jobs/{@noon}/move", body: @offer(@noon), holder: @second.route },
  ]
}

test "of a report of a pickup and its withdrawal or move, just one succeeds" with scenarios {
  set_time_limit(5m)
  with_server(() => {
    day = book_day()
    removal = day.removals()[each(0..2)]
    path = "/routes/{day.first.route}/{each("set-off", "finish")}"
    pickup = json.object().put("job", day.noon).put("kind", "pickup").finish()
    replies = simulate(only: [], () => tasks.map_index(2, i => {
      if i == 0 {
        day.first.client.post(path, pickup)
      } else {
        day.dispatcher.post(removal.path, removal.body)
      }
    }))

    if replies[0].status() == 200 {
      expect conflict(replies[1]) == "under_way" and day.holder_of(day.noon) == day.first.route
    } else {
      expect conflict(replies[0]) == "unknown_stop" and replies[1].status() == 200
      expect day.holder_of(day.noon) == removal.holder
    }
  })
}

test "of two dispatchers who move one job, one succeeds, and a reader sees it on one route"
    with scenarios {
  with_server(() => {
    day = book_day()
    routes = [day.second.route, add_driver(day.root, "di", 10, "08:00", "18:00", "E").route]
    offers = routes.map(route => day.offer(day.noon, route))
    replies = simulate(only: [], () => tasks.map_index(3, i => {
      if i < 2 { day.move(day.noon, offers[i]) } else { day.root.get("/routes") }
    }))

    winner = if replies[0].status() == 200 { 0 } else { 1 }
    expect day.holder_of(day.noon) == routes[winner] and plan_of(replies[winner]) == only_noon
    expect conflict(replies[1 - winner]) == "stale_proposal"
    expect replies[2].body.count(day.noon) == 2
  })
}

test "whatever fails, a withdrawal or a move is whole, and a retry doesn't repeat it"
    with scenarios {
  set_time_limit(5m)
  with_server(() => {
    day = book_day()
    main_host().set_clock_speed(100)
    removal = day.removals()[each(0..2)]
    retrying = day.dispatcher.with_header("idempotency-key", "k")
    reply = simulate(() => retrying.post(removal.path, removal.body))

    holder = day.holder_of(day.noon)
    expect holder == removal.holder or (holder == day.first.route and reply.end is not :status(200))

    retried = retrying.post(removal.path, removal.body)
    expect retried.status() == 200 and day.holder_of(day.noon) == removal.holder
    if reply.end is :status(200) { expect retried.body == reply.body }
    expect day.plan(day.first) == only_later
  })
}
