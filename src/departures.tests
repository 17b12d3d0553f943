// When a courier sets off, on the whole server.
import tasks
import server/scenarios { main_host, set_disk_fault, stored_rows, wait }
import ./scenes {
  add_user, conflict, crash_and_restart_at, enter_job, hand_over, proposal_for, set_clock, set_off,
  window, with_server,
}
import ./workday { Day, only_later }

// Only the route `first` is open, and the clock runs. Also returns its job, which is for later.
fn book_ahead(confirmed_at: Str = "09:00") -> (Day, Text) {
  day = workday.begin()
  expect day.root.post("/routes/{day.second.route}/close", "").status() == 204
  later = day.enter_later_job()

  main_host().set_clock_speed(100)
  set_clock(confirmed_at)
  expect day.book(later).status() == 200
  (day, later)
}

fn Day.enter_sooner_job(self) -> Text {
  enter_job(@root, 4, window("X", "09:00", "10:00"), window("Y", "09:00", "11:00"))
}

// The proposal's two indexes and its added cost, or else why there's none.
fn Day.describe_offer(self, job: Str) -> Text {
  reply = @root.get("/jobs/{job}/proposal")
  if reply.json_at("proposal") == "null" { return reply.text_at("obstacles.0.reason") }
  (pickup, delivery) =
    (reply.int_at("proposal.pickup_index"), reply.int_at("proposal.delivery_index"))
  "{pickup} and {delivery}, adding {reply.int_at("proposal.added_cost")}"
}

test "a job goes ahead of a stop that its courier needn't leave for yet" with scenarios {
  with_server(() => {
    (day, later) = book_ahead()
    sooner = day.enter_sooner_job()
    expect day.plan(day.first) == only_later
    expect day.describe_offer(sooner) == "0 and 1, adding 200"
    expect day.book(sooner).status() == 200
    expect day.plan(day.first)
      == "sets off 09:00, X heading 09:10, Y planned 09:20, A planned 15:00, B planned 15:10"
    expect conflict(day.set_off(later, "pickup")) == "out_of_order"
  })
}

test "a proposal to go ahead of a stop goes stale when its courier has to leave" with scenarios {
  with_server(() => {
    (day, _) = book_ahead()
    sooner = day.enter_sooner_job()
    _ = day.book(sooner)
    for (clock, kind) in [("09:10", "pickup"), ("09:20", "delivery")] {
      set_clock(clock)
      expect day.finish(sooner, kind).status() == 200
    }

    expect day.plan(day.first)
      == "sets off 14:50, X finished, Y finished, A planned 15:00, B planned 15:10"
    quick = enter_job(day.root, 1, window("Y", "14:00", "15:00"), window("Y", "14:00", "15:00"))
    set_clock("14:49")
    wait(59s)
    expect day.describe_offer(quick) == "2 and 3, adding 0"
    offer = proposal_for(day.root, quick)

    set_clock("14:50")
    expect day.plan(day.first)
      == "sets off 14:50, X finished, Y finished, A heading 15:00, B planned 15:10"
    expect conflict(day.confirm(quick, offer)) == "stale_proposal"
    expect day.describe_offer(quick) == "no_time"
  })
}

test "a new travel time moves a wait, but never into the past" with scenarios {
  with_server(() => {
    (day, _) = book_ahead()
    set_clock("12:00")
    day.set_leg("D", "A", 40m)
    expect day.plan(day.first) == "sets off 14:20, A planned 15:00, B planned 15:10"

    set_clock("14:00")
    day.set_leg("D", "A", 90m)
    expect day.plan(day.first) == "sets off 14:00, A heading 15:30, B planned 15:40"
    expect day.route(day.first).json_at("stops.0.expected.is_late") == "false"

    set_clock("14:05")
    day.set_leg("D", "A", 10m)
    expect day.plan(day.first) == "sets off 14:00, A heading 15:00, B planned 15:10"
  })
}

test "a quicker road doesn't call back a courier whose wait has run out" with scenarios {
  with_server(() => {
    (day, _) = book_ahead()
    set_clock("14:51")
    day.set_leg("D", "A", 1m)
    expect day.plan(day.first) == "sets off 14:50, A heading 15:00, B planned 15:10"
  })
}

test "a courier who is waiting may report the next stop as finished" with scenarios {
  with_server(() => {
    (day, later) = book_ahead()
    set_clock("09:30")
    expect day.finish(later, "pickup").status() == 200
    expect day.plan(day.first) == "sets off 14:50, A finished, B planned 15:00"
    expect day.finish(later, "delivery").status() == 200
    for path in ["/routes", "/routes/{day.first.route}"] {
      reply = day.root.get(path)
      expect reply.contains(later) and not reply.contains("sets_off_at")
    }
  })
}

test "a handover or a restart changes neither the wait nor the heading" with scenarios {
  (clock, status) = each(("12:00", "planned"), ("14:55", "heading"))
  with_server(() => {
    (day, _) = book_ahead()
    plan = "sets off 14:50, A {status} 15:00, B planned 15:10"
    set_clock(clock)
    expect hand_over(day.root, day.first.route, add_user(day.root, "cy", "courier").id).status()
      == 200
    expect day.plan(day.first) == plan
    crash_and_restart_at(clock)
    expect day.plan(day.first) == plan
  })
}

test "a courier who sets off early stays heading, even if the clock is set back" with scenarios {
  with_server(() => {
    (day, later) = book_ahead()
    sooner = day.enter_sooner_job()
    heading = "sets off 09:00, A heading 15:00, B planned 15:10"
    left = day.set_off(later, "pickup")
    expect left.body == day.route(day.first).body
    expect day.plan(day.first) == heading
    expect day.describe_offer(sooner) == "no_time"

    set_clock("09:05")
    (rows, keyed) = (stored_rows(), day.first.client.with_header("idempotency-key", "k"))
    expect set_off(keyed, day.first.route, later, "pickup").body == left.body
    expect stored_rows() == rows

    crash_and_restart_at("07:00")
    expect day.plan(day.first) == heading
    expect day.set_off(later, "pickup").body == left.body
    expect day.finish(later, "pickup").status() == 200
  })
}

test "setting off changes nothing for a stop that's already fixed" with scenarios {
  with_server(() => {
    (day, later) = book_ahead()
    set_clock("14:55")
    expect day.set_off(later, "pickup").status() == 200
    expect day.plan(day.first) == "sets off 14:50, A heading 15:00, B planned 15:10"
  })
}

test "setting off for a finished stop doesn't end the wait for the next" with scenarios {
  with_server(() => {
    (day, later) = book_ahead()
    expect day.finish(later, "pickup").status() == 200
    expect day.set_off(later, "pickup").status() == 200
    expect day.plan(day.first) == "sets off 14:50, A finished, B planned 15:00"
  })
}

test "setting off is refused as a report of a finished stop is" with scenarios {
  with_server(() => {
    (day, later) = book_ahead(confirmed_at: "07:00")
    sooner = day.enter_sooner_job()
    expect day.plan(day.first) == only_later
    expect conflict(day.set_off(later, "pickup")) == "not_started"

    set_clock("09:00")
    cy = add_user(day.root, "cy", "courier")
    expect set_off(day.dispatcher, day.first.route, later, "pickup").status() == 403
    expect set_off(cy.client, day.first.route, later, "pickup").status() == 404
    expect conflict(day.set_off(later, "delivery")) == "out_of_order"
    expect conflict(day.set_off(sooner, "pickup")) == "unknown_stop"
    expect day.plan(day.first) == only_later
  })
}

test "of setting off and a job that would go ahead, just one succeeds" with scenarios {
  with_server(() => {
    (day, later) = book_ahead()
    sooner = day.enter_sooner_job()
    offer = proposal_for(day.root, sooner)

    // Either task may be the one that confirms, which doubles the orders that are tried.
    confirmer = each(0..2)
    statuses = simulate(only: [], () => tasks.map_index(2, i => {
      if i == confirmer {
        day.confirm(sooner, offer).status()
      } else {
        day.set_off(later, "pickup").status()
      }
    }))

    shown = day.route(day.first)
    expect shown.text_at("stops.0.status") == "heading"
    expect [statuses[confirmer], statuses[1 - confirmer]]
      == if shown.text_at("stops.0.job") == sooner { [200, 409] } else { [409, 200] }
  })
}

test "whatever fails, a courier who was told that they've set off has" with scenarios {
  set_time_limit(5m)
  with_server(() => {
    (day, later) = book_ahead()
    reply = simulate(() => day.set_off(later, "pickup"))
    saved = day.route(day.first)
    if reply.end is :status(200) { expect saved.body == reply.body }

    retried = day.set_off(later, "pickup")
    expect retried.text_at("stops.0.status") == "heading"
    if saved.text_at("stops.0.status") == "heading" { expect retried.body == saved.body }
  })
}

test "the server still starts on a full disk, when a wait has run out" with scenarios {
  with_server(() => {
    (day, _) = book_ahead()
    set_disk_fault(:full)
    since = scenarios.checkpoint()
    crash_and_restart_at("14:55")
    expect day.plan(day.first) == "sets off 14:50, A heading 15:00, B planned 15:10"
    expect since.was_logged("couldn't review when couriers set off")
  })
}
