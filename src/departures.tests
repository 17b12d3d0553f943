// When a courier sets off, on the whole server. Every leg takes 10 minutes and costs 100, and the
// one route runs from D, 08:00 to 18:00.
import tasks
import server/scenarios { Reply, TestClient, set_disk_fault, stored_rows, wait }
import ./scenes {
  add_driver, add_user, conflict, crash_and_restart_at, enter_job, hand_over, leg_body, legs_body, plan_of, proposal_for,
  report, set_clock, set_off, signed_in, supply_even_legs, window,
  with_server,
}

// The job `later` goes from A to B at 15:00, and is confirmed. `sooner` goes from X to Y at 09:00,
// and isn't.
data Day { root: TestClient, courier: TestClient, route: Text, later: Text, sooner: Text }

fn book_ahead(confirmed_at: Str = "09:00") -> Day {
  root = signed_in("root")
  supply_even_legs(root, "DABXY")
  cat = add_driver(root, "cat", 10, "08:00", "18:00", "D")
  later = enter_job(root, 4, window("A", "15:00", "16:00"), window("B", "15:00", "17:00"))
  sooner = enter_job(root, 4, window("X", "09:00", "10:00"), window("Y", "09:00", "11:00"))

  set_clock(confirmed_at)
  day = Day { root, courier: cat.client, route: cat.route, later, sooner }
  expect day.confirm(later).status() == 200
  day
}

fn Day.confirm(self, job: Str) -> Reply {
  @root.post("/jobs/{job}/confirm", proposal_for(@root, job))
}

// The proposal's two indexes and its added cost, or else why there's none.
fn Day.offer(self, job: Str) -> Text {
  reply = @root.get("/jobs/{job}/proposal")
  if reply.json_at("proposal") == "null" { return reply.text_at("obstacles.0.reason") }
  (pickup, delivery) =
    (reply.int_at("proposal.pickup_index"), reply.int_at("proposal.delivery_index"))
  "{pickup} and {delivery}, adding {reply.int_at("proposal.added_cost")}"
}

fn Day.plan(self) -> Text { plan_of(@root.get("/routes/{@route}")) }

fn Day.set_leg(self, from: Str, to: Str, minutes: Int) {
  expect @root.post("/legs", legs_body([leg_body(from, to, 60 * minutes, 100)])).status() == 204
}

fn Day.finish(self, job: Str, kind: Str) {
  expect report(@courier, @route, job, kind).status() == 200
}

fn Day.leave_for(self, job: Str, kind: Str) -> Reply { set_off(@courier, @route, job, kind) }

test "a job goes ahead of a stop that its courier needn't leave for yet" with scenarios {
  with_server(() => {
    day = book_ahead()
    expect day.plan() == "sets off 14:50, A planned 15:00, B planned 15:10"
    expect day.offer(day.sooner) == "0 and 1, adding 200"
    expect day.confirm(day.sooner).status() == 200
    expect day.plan()
      == "sets off 09:00, X heading 09:10, Y planned 09:20, A planned 15:00, B planned 15:10"
    expect conflict(day.leave_for(day.later, "pickup")) == "out_of_order"
  })
}

test "a proposal to go ahead of a stop goes stale when its courier has to leave" with scenarios {
  with_server(() => {
    day = book_ahead()
    _ = day.confirm(day.sooner)
    for (clock, kind) in [("09:10", "pickup"), ("09:20", "delivery")] {
      set_clock(clock)
      day.finish(day.sooner, kind)
    }

    expect day.plan() == "sets off 14:50, X finished, Y finished, A planned 15:00, B planned 15:10"
    quick = enter_job(day.root, 1, window("Y", "14:00", "15:00"), window("Y", "14:00", "15:00"))
    set_clock("14:49")
    wait(59s)
    expect day.offer(quick) == "2 and 3, adding 0"
    offer = proposal_for(day.root, quick)

    set_clock("14:50")
    expect day.plan() == "sets off 14:50, X finished, Y finished, A heading 15:00, B planned 15:10"
    expect conflict(day.root.post("/jobs/{quick}/confirm", offer)) == "stale_proposal"
    expect day.offer(quick) == "no_time"
  })
}

test "a new travel time moves a wait, but never into the past" with scenarios {
  with_server(() => {
    day = book_ahead()
    set_clock("12:00")
    day.set_leg("D", "A", 40)
    expect day.plan() == "sets off 14:20, A planned 15:00, B planned 15:10"

    set_clock("14:00")
    day.set_leg("D", "A", 90)
    expect day.plan() == "sets off 14:00, A heading 15:30, B planned 15:40"
    expect day.root.get("/routes/{day.route}").json_at("stops.0.expected.is_late") == "false"

    set_clock("14:05")
    day.set_leg("D", "A", 10)
    expect day.plan() == "sets off 14:00, A heading 15:00, B planned 15:10"
  })
}

test "a quicker road doesn't call back a courier whose wait has run out" with scenarios {
  with_server(() => {
    day = book_ahead()
    set_clock("14:51")
    day.set_leg("D", "A", 1)
    expect day.plan() == "sets off 14:50, A heading 15:00, B planned 15:10"
  })
}

test "a courier who is waiting may report the next stop as finished" with scenarios {
  with_server(() => {
    day = book_ahead()
    set_clock("09:30")
    day.finish(day.later, "pickup")
    expect day.plan() == "sets off 14:50, A finished, B planned 15:00"
    day.finish(day.later, "delivery")
    for path in ["/routes", "/routes/{day.route}"] {
      reply = day.root.get(path)
      expect reply.contains(day.later) and not reply.contains("sets_off_at")
    }
  })
}

test "a handover or a restart changes neither the wait nor the heading" with scenarios {
  (clock, status) = each(("12:00", "planned"), ("14:55", "heading"))
  with_server(() => {
    day = book_ahead()
    plan = "sets off 14:50, A {status} 15:00, B planned 15:10"
    set_clock(clock)
    expect hand_over(day.root, day.route, add_user(day.root, "cy", "courier").id).status() == 200
    expect day.plan() == plan
    crash_and_restart_at(clock)
    expect day.plan() == plan
  })
}

test "a courier who sets off early stays heading, even if the clock is set back" with scenarios {
  with_server(() => {
    day = book_ahead()
    heading = "sets off 09:00, A heading 15:00, B planned 15:10"
    left = day.leave_for(day.later, "pickup")
    expect left.body == day.root.get("/routes/{day.route}").body
    expect day.plan() == heading
    expect day.offer(day.sooner) == "no_time"

    set_clock("09:05")
    (rows, keyed) = (stored_rows(), day.courier.with_header("idempotency-key", "k"))
    expect set_off(keyed, day.route, day.later, "pickup").body == left.body
    expect stored_rows() == rows

    crash_and_restart_at("07:00")
    expect day.plan() == heading
    expect day.leave_for(day.later, "pickup").body == left.body
    day.finish(day.later, "pickup")
  })
}

test "setting off changes nothing for a stop that's already fixed" with scenarios {
  with_server(() => {
    day = book_ahead()
    set_clock("14:55")
    expect day.leave_for(day.later, "pickup").status() == 200
    expect day.plan() == "sets off 14:50, A heading 15:00, B planned 15:10"
  })
}

test "setting off for a finished stop doesn't end the wait for the next" with scenarios {
  with_server(() => {
    day = book_ahead()
    day.finish(day.later, "pickup")
    expect day.leave_for(day.later, "pickup").status() == 200
    expect day.plan() == "sets off 14:50, A finished, B planned 15:00"
  })
}

test "setting off is refused as a report of a finished stop is" with scenarios {
  with_server(() => {
    day = book_ahead(confirmed_at: "07:00")
    waiting = "sets off 14:50, A planned 15:00, B planned 15:10"
    expect day.plan() == waiting
    expect conflict(day.leave_for(day.later, "pickup")) == "not_started"

    set_clock("09:00")
    (dan, cy) = (add_user(day.root, "dan", "dispatcher"), add_user(day.root, "cy", "courier"))
    expect set_off(dan.client, day.route, day.later, "pickup").status() == 403
    expect set_off(cy.client, day.route, day.later, "pickup").status() == 404
    expect conflict(day.leave_for(day.later, "delivery")) == "out_of_order"
    expect conflict(day.leave_for(day.sooner, "pickup")) == "unknown_stop"
    expect day.plan() == waiting
  })
}

test "of setting off and a job that would go ahead, just one succeeds" with scenarios {
  with_server(() => {
    day = book_ahead()
    offer = proposal_for(day.root, day.sooner)
    statuses = simulate(only: [], () => tasks.map_index(2, i => {
      if i == 0 {
        day.root.post("/jobs/{day.sooner}/confirm", offer).status()
      } else {
        day.leave_for(day.later, "pickup").status()
      }
    }))

    shown = day.root.get("/routes/{day.route}")
    expect shown.text_at("stops.0.status") == "heading"
    expect statuses
      == if shown.text_at("stops.0.job") == day.sooner { [200, 409] } else { [409, 200] }
  })
}

test "whatever fails, a courier who was told that they've set off has" with scenarios {
  set_time_limit(5m)
  with_server(() => {
    day = book_ahead()
    reply = simulate(() => day.leave_for(day.later, "pickup"))
    saved = day.root.get("/routes/{day.route}")
    if reply.end is :status(200) { expect saved.body == reply.body }

    retried = day.leave_for(day.later, "pickup")
    expect retried.text_at("stops.0.status") == "heading"
    if saved.text_at("stops.0.status") == "heading" { expect retried.body == saved.body }
  })
}

test "the server still starts on a full disk, when a wait has run out" with scenarios {
  with_server(() => {
    day = book_ahead()
    set_disk_fault(:full)
    since = scenarios.checkpoint()
    crash_and_restart_at("14:55")
    expect day.plan() == "sets off 14:50, A heading 15:00, B planned 15:10"
    expect since.was_logged("couldn't review when couriers set off")
  })
}
