// Withdrawing and moving jobs, on the whole server.
import json
import tasks
import server/scenarios { Reply, main_host, power_loss, start, stored_rows }
import ./scenes {
  add_driver, conflict, enter_job, move_body, only_obstacle, plan_of, proposal_body, proposal_for,
  set_clock, set_clock_after, window, with_server,
}
import ./workday { Day, only_later }

const both_jobs =
  "sets off 11:50, X planned 12:00, Y planned 12:10, A planned 15:00, B planned 15:10"

const only_noon = "sets off 11:50, X planned 12:00, Y planned 12:10"

// Also returns the jobs for noon and for later, which are both on the route `first`.
fn begin_with_both_jobs() -> (Day, Text, Text) {
  (day, later) = workday.begin_waiting()
  noon = day.enter_noon_job(4)
  expect plan_of(day.book(noon)) == both_jobs
  (day, noon, later)
}

fn Day.withdraw(self, job: Str) -> Reply { @dispatcher.post("/jobs/{job}/withdraw", "") }

fn Day.ask_to_move(self, job: Str, to_route: Str = "") -> Reply {
  @dispatcher.get(
    if to_route == "" { "/jobs/{job}/move" } else { "/jobs/{job}/move?route={to_route}" }
  )
}

fn Day.move_offer(self, job: Str, to_route: Str = "") -> Text {
  @ask_to_move(job, to_route).json_at("proposal")
}

fn Day.move(self, job: Str, offer: Str) -> Reply { @dispatcher.post("/jobs/{job}/move", offer) }

test "a job that's withdrawn is waiting again, and leaves no trace on its route" with scenarios {
  with_server(() => {
    (day, noon, later) = begin_with_both_jobs()
    (courier, route) = (day.first.client, day.first.route)
    expect courier.post("/jobs/{noon}/withdraw", "").status() == 403
    withdrawn = day.withdraw(noon)
    expect plan_of(withdrawn) == only_later
    expect courier.get("/routes/{route}").body == withdrawn.body
    expect not courier.get("/routes").contains(noon)

    expect day.root.get("/jobs/{noon}").json_at("route") == "null"
    expect day.root.get("/jobs?is_confirmed=false").text_at("items.0.id") == noon
    expect proposal_for(day.root, noon) == proposal_body(route, 0, 200)

    expect conflict(day.withdraw(noon)) == "not_confirmed"
    expect conflict(day.finish(noon, "pickup")) == "unknown_stop"
    expect day.root.delete("/jobs/{noon}").status() == 204
    expect day.withdraw(noon).status() == 404

    emptied = day.withdraw(later)
    expect emptied.int_at("stops.size") == 0 and not emptied.contains("sets_off_at")
    expect day.root.post("/routes/{route}/close", "").status() == 204
  })
}

test "a job can be withdrawn a second before its courier has to leave" with scenarios {
  with_server(() => {
    (day, noon, _) = begin_with_both_jobs()
    set_clock_after("11:50", -1s)
    expect plan_of(day.withdraw(noon)) == only_later
  })
}

test "a job that's under way can't be withdrawn, though a later one can" with scenarios {
  with_server(() => {
    (day, noon, later) = begin_with_both_jobs()
    set_clock("11:50")
    expect conflict(day.withdraw(noon)) == "under_way"
    expect conflict(day.ask_to_move(noon)) == "under_way"
    expect plan_of(day.withdraw(later)) == "sets off 11:50, X heading 12:00, Y planned 12:10"

    for kind in ["pickup", "delivery"] {
      expect day.finish(noon, kind).status() == 200
      expect conflict(day.withdraw(noon)) == "under_way"
    }

    expect day.root.post("/routes/{day.first.route}/close", "").status() == 204
    expect conflict(day.withdraw(noon)) == "under_way"
  })
}

test "a withdrawal is refused if the direct leg is too slow for a promise" with scenarios {
  with_server(() => {
    (day, noon, _) = begin_with_both_jobs()
    day.set_leg("D", "A", 7h + 1s)
    rows = stored_rows()
    expect conflict(day.withdraw(noon)) == "breaks_promise"
    expect conflict(day.ask_to_move(noon)) == "breaks_promise"
    expect conflict(day.move(noon, move_body(day.first.route, day.second.route)))
      == "breaks_promise"
    expect stored_rows() == rows

    day.set_leg("D", "A", 7h)
    withdrawn = day.withdraw(noon)
    expect plan_of(withdrawn) == "sets off 09:00, A heading 16:00, B planned 16:10"
    expect withdrawn.json_at("stops.0.expected.is_late") == "false"
  })
}

test "a withdrawal's refusal names the leg that's missing" with scenarios {
  with_server(() => {
    (day, noon, later) = begin_with_both_jobs()
    third = add_driver(day.root, "di", 10, "08:00", "18:00", "F")
    day.set_leg("F", "X", 10m)
    for (job, pickup_index) in [(noon, 0), (later, 2)] {
      offer = day.move_offer(job, third.route)
      expect offer == move_body(day.first.route, third.route, pickup_index)
      expect day.move(job, offer).status() == 200
    }

    back = move_body(third.route, day.first.route)
    for refused in [day.withdraw(noon), day.ask_to_move(noon), day.move(noon, back)] {
      expect conflict(refused) == "missing_leg"
      expect refused.json_at("missing_leg") == `{"from":"F","to":"A"}`
    }

    expect day.plan(third) == both_jobs
  })
}

test "a job is moved once, and only for the saving that was offered" with scenarios {
  with_server(() => {
    (day, noon, _) = begin_with_both_jobs()
    (from, to) = (day.first.route, day.second.route)
    expect conflict(day.ask_to_move(noon, from)) == "same_route"
    stale = day.move_offer(noon)
    expect stale == move_body(from, to)

    day.set_leg("Y", "A", 10m, 150)
    (rows, job) = (stored_rows(), day.root.get("/jobs/{noon}").body)
    expect conflict(day.move(noon, stale)) == "stale_proposal"
    offer = day.move_offer(noon)
    expect offer == move_body(from, to, saved_cost: 250)
    expect stored_rows() == rows

    keyed = day.dispatcher.with_header("idempotency-key", "k")
    moved = keyed.post("/jobs/{noon}/move", offer)
    power_loss()
    start([])
    expect day.route(day.second).body == moved.body
    expect day.plan(day.first) == only_later and day.plan(day.second) == only_noon
    expect day.root.get("/jobs/{noon}").body == job.replace(from, to)
    expect conflict(day.move(noon, offer)) == "stale_proposal"
    expect keyed.post("/jobs/{noon}/move", offer).body == moved.body

    expect not day.first.client.get("/routes").contains(noon)
    expect conflict(day.set_off(noon, "pickup")) == "unknown_stop"
    expect conflict(day.root.get("/jobs/{noon}/proposal")) == "already_confirmed"
    expect conflict(day.root.delete("/jobs/{noon}")) == "already_confirmed"
  })
}

test "a move is offered even if the old route would cost more" with scenarios {
  with_server(() => {
    (day, noon, _) = begin_with_both_jobs()
    day.set_leg("D", "A", 10m, 1_000)
    offer = day.move_offer(noon)
    expect offer == move_body(day.first.route, day.second.route, saved_cost: -700)
    expect plan_of(day.move(noon, offer)) == only_noon
  })
}

test "a van that's held up gives a job to one that's in time for it" with scenarios {
  with_server(() => {
    (day, _, later) = begin_with_both_jobs()
    set_clock("12:00")
    day.set_leg("D", "X", 5h)
    held_up = "sets off 11:50, X heading 16:50, Y planned 17:00"
    expect day.plan(day.first) == "{held_up}, A planned 17:10, B planned 17:20"
    expect not day.route(day.first).body.contains(`"is_late":false`)

    offer = day.move_offer(later)
    expect offer == move_body(day.first.route, day.second.route)
    moved = day.move(later, offer)
    expect plan_of(moved) == only_later and moved.json_at("stops.0.expected.is_late") == "false"
    expect day.plan(day.first) == held_up
  })
}

test "setting off ties a job to its courier, and being disabled doesn't" with scenarios {
  with_server(() => {
    (day, noon, later) = begin_with_both_jobs()
    offer = day.move_offer(noon)
    expect day.set_off(noon, "pickup").status() == 200
    expect conflict(day.move(noon, offer)) == "under_way"

    expect day.root.post("/users/{day.first.id}/disable", "").status() == 204
    expect plan_of(day.move(later, day.move_offer(later))) == only_later
    expect only_obstacle(day.ask_to_move(later)) == (day.first.route, "no_courier")
  })
}

test "a move's refusals come in order, and leave the job where it was" with scenarios {
  with_server(() => {
    (day, noon, later) = begin_with_both_jobs()
    (from, to) = (day.first.route, day.second.route)
    waiting = enter_job(day.root, 1, window("A"), window("B"))
    expect day.ask_to_move("unknown").status() == 404
    expect day.move("unknown", move_body(from, to)).status() == 404
    expect conflict(day.ask_to_move(waiting)) == "not_confirmed"
    expect conflict(day.move(waiting, move_body(from, to))) == "stale_proposal"

    set_clock("11:50")
    before = day.route(day.first).body
    for wrong in [to, "unknown"] {
      expect conflict(day.move(noon, move_body(wrong, from))) == "stale_proposal"
    }

    for wrong in [from, "unknown"] {
      expect conflict(day.ask_to_move(noon, wrong)) == "under_way"
      expect conflict(day.move(noon, move_body(from, wrong))) == "under_way"
    }

    expect day.ask_to_move(later, "unknown").status() == 404
    expect conflict(day.move(later, move_body(from, to, pickup_index: 1))) == "stale_proposal"

    // Each of these has the wrong saving too.
    expect conflict(day.move(later, move_body(from, from, saved_cost: 0))) == "same_route"
    expect day.move(later, move_body(from, "unknown", saved_cost: 0)).status() == 404
    _ = day.root.post("/routes/{to}/close", "")
    expect conflict(day.move(later, move_body(from, to, saved_cost: 0))) == "closed"
    _ = day.root.post("/users/{day.second.id}/disable", "")
    expect conflict(day.move(later, move_body(from, to, saved_cost: 0))) == "no_courier"

    expect only_obstacle(day.ask_to_move(later, to)) == (to, "closed")
    expect day.ask_to_move(later).body == `{"proposal":null,"obstacles":[]}`
    expect day.route(day.first).body == before
    expect day.root.get("/jobs/{later}").text_at("route") == from
  })
}

test "a confirmation and a move can't both take the same spare room" with scenarios {
  with_server(() => {
    (day, _, later) = begin_with_both_jobs()
    heavy = enter_job(day.root, 7, window("A", "15:00", "15:00"), window("B", "17:00", "17:00"))
    (proposal, offer) = (proposal_for(day.root, heavy), day.move_offer(later))
    replies = simulate(only: [], () => tasks.map_index(2, i => {
      if i == 0 { day.confirm(heavy, proposal) } else { day.move(later, offer) }
    }))

    if replies[0].status() == 200 {
      expect conflict(replies[1]) == "stale_proposal" and day.plan(day.first) == both_jobs
      expect only_obstacle(day.ask_to_move(later)) == (day.second.route, "no_room")
    } else {
      expect conflict(replies[0]) == "stale_proposal" and plan_of(replies[1]) == only_later
      expect day.plan(day.first) == only_noon
    }
  })
}

// Returns the job's route, having checked that it's the only one with the job's stops.
fn Day.holder_of(self, job: Str) -> Text? {
  (shown, routes) = (@root.get("/jobs/{job}"), @root.get("/routes"))
  holder = if shown.json_at("route") == "null" { none } else { some(shown.text_at("route")) }
  for index in 0..routes.int_at("items.size") {
    is_holder = holder == routes.text_at("items.{index}.id")
    expect routes.json_at("items.{index}.stops").count(job) == if is_holder { 2 } else { 0 }
  }

  holder
}

// A request that takes a job off the first route, and the route that it leaves it on.
data Removal { path: Text, body: Text, holder: Text? }

fn Day.removals(self, job: Str) -> List<Removal> {
  [
    Removal { path: "/jobs/{job}/withdraw", body: "", holder: none },
    Removal { path: "/jobs/{job}/move", body: @move_offer(job), holder: @second.route },
  ]
}

test "of a report of a pickup and its withdrawal or move, just one succeeds" with scenarios {
  set_time_limit(5m)
  with_server(() => {
    (day, noon, _) = begin_with_both_jobs()
    removal = day.removals(noon)[each(0..2)]
    path = "/routes/{day.first.route}/{each("set-off", "finish")}"
    pickup = json.object().put("job", noon).put("kind", "pickup").finish()
    replies = simulate(only: [], () => tasks.map_index(2, i => {
      if i == 0 {
        day.first.client.post(path, pickup)
      } else {
        day.dispatcher.post(removal.path, removal.body)
      }
    }))

    if replies[0].status() == 200 {
      expect conflict(replies[1]) == "under_way" and day.holder_of(noon) == day.first.route
    } else {
      expect conflict(replies[0]) == "unknown_stop" and replies[1].status() == 200
      expect day.holder_of(noon) == removal.holder
    }
  })
}

test "of two dispatchers who move one job, one succeeds, and a reader sees it on one route"
    with scenarios {
  with_server(() => {
    (day, noon, _) = begin_with_both_jobs()
    routes = [day.second.route, add_driver(day.root, "di", 10, "08:00", "18:00", "E").route]
    offers = routes.map(route => day.move_offer(noon, route))
    replies = simulate(only: [], () => tasks.map_index(3, i => {
      if i < 2 { day.move(noon, offers[i]) } else { day.root.get("/routes") }
    }))

    winner = if replies[0].status() == 200 { 0 } else { 1 }
    expect day.holder_of(noon) == routes[winner] and plan_of(replies[winner]) == only_noon
    expect conflict(replies[1 - winner]) == "stale_proposal"
    expect replies[2].body.count(noon) == 2
  })
}

test "whatever fails, a withdrawal or a move is whole, and a retry doesn't repeat it"
    with scenarios {
  set_time_limit(5m)
  with_server(() => {
    (day, noon, _) = begin_with_both_jobs()
    main_host().set_clock_speed(100)
    removal = day.removals(noon)[each(0..2)]
    retrying = day.dispatcher.with_header("idempotency-key", "k")
    reply = simulate(() => retrying.post(removal.path, removal.body))

    holder = day.holder_of(noon)
    expect holder == removal.holder or (holder == day.first.route and reply.end is not :status(200))

    retried = retrying.post(removal.path, removal.body)
    expect retried.status() == 200 and day.holder_of(noon) == removal.holder
    if reply.end is :status(200) { expect retried.body == reply.body }
    expect day.plan(day.first) == only_later
  })
}
