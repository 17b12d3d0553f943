// A courier who doesn't report the stop that they're heading for, on the whole server.
import tasks
import server/scenarios { power_loss, start }
import ./scenes {
  add_user, conflict, enter_all_day_job, enter_job, hand_over, move_body, plan_of, proposal_body,
  proposal_for, set_clock, set_clock_after, swap_vehicle, window, with_server,
}
import ./workday

test "a route takes no job from when its courier is overdue until they report" with scenarios {
  with_server(() => {
    (day, large) = workday.begin_heading()
    small = enter_all_day_job(day.root, "A", "B")
    set_clock_after("09:45", each(-1s, -1ms))
    offer = proposal_for(day.root, small)
    expect offer == proposal_body(day.first.route, 1, 0)

    set_clock_after("09:45", 1s)
    expect conflict(day.confirm(small, offer)) == "courier_overdue"
    expect proposal_for(day.root, small) == proposal_body(day.second.route, 0, 200)
    expect day.obstacle_to(small) == "courier_overdue"
    expect day.route(day.first).text_at("stops.0.status") == "heading"

    set_clock("10:00")
    expect day.finish(large, "pickup").status() == 200
    expect proposal_for(day.root, small) == proposal_body(day.first.route, 2, 200)
  })
}

test "no job is moved to a courier who is overdue by the current legs" with scenarios {
  with_server(() => {
    (day, _) = workday.begin_heading()
    job = enter_job(day.root, 1, window("X", "15:00", "16:00"), window("Y", "15:00", "17:00"))
    expect day.confirm(job, proposal_body(day.second.route, 0, 200)).status() == 200

    set_clock("10:00")
    refused = day.root.get("/jobs/{job}/move")
    expect refused.json_at("proposal") == "null" and refused.int_at("obstacles.size") == 1
    expect refused.text_at("obstacles.0.reason") == "courier_overdue"

    day.set_leg("D", "A", 40m)
    move = day.root.get("/jobs/{job}/move").json_at("proposal")
    expect move == move_body(day.second.route, day.first.route, pickup_index: 1)

    set_clock_after("10:15", 1s)
    expect conflict(day.root.post("/jobs/{job}/move", move)) == "courier_overdue"
    expect day.root.get("/jobs/{job}").text_at("route") == day.second.route
    expect day.route(day.second).int_at("stops.size") == 2
  })
}

test "an overdue route can give up a job, and stays overdue whoever drives it in what"
    with scenarios {
  with_server(() => {
    (day, _) = workday.begin_heading()
    small = enter_all_day_job(day.root, "A", "B")
    expect day.book(small).status() == 200
    set_clock("10:00")
    move = day.root.get("/jobs/{small}/move").json_at("proposal")
    expect move == move_body(day.first.route, day.second.route, saved_cost: 0)
    expect day.root.post("/jobs/{small}/{each("move", "withdraw")}", move).status() == 200

    relief = add_user(day.root, "cy", "courier")
    _ = day.set_capacity("spare", 10)
    expect hand_over(day.root, day.first.route, relief.id).status() == 200
    expect plan_of(swap_vehicle(day.root, day.first.route, "spare"))
      == "sets off 09:00, A heading 09:55, B planned 10:10"
    power_loss()
    start([])

    // The job is too large as well, and the confirmation is stale.
    (job, offer) =
      (enter_job(day.root, 11, window("A"), window("B")), proposal_body(day.first.route, 0, 0))
    expect day.obstacle_to(job) == "courier_overdue"
    expect conflict(day.confirm(job, offer)) == "courier_overdue"
    _ = day.root.post("/users/{relief.id}/disable", "")
    expect day.obstacle_to(job) == "no_courier"
    expect conflict(day.confirm(job, offer)) == "no_courier"
  })
}

test "a confirmation that races an overdue courier's report succeeds only after it" with scenarios {
  with_server(() => {
    (day, large) = workday.begin_heading()
    set_clock("10:00")

    // The route would offer just this, but for its courier, both before the report and after it.
    job = enter_job(day.root, 2, window("B"), window("X"))
    replies = simulate(only: [], () => tasks.map_index(2, i => {
      if i == 0 {
        day.confirm(job, proposal_body(day.first.route, 2, 100))
      } else {
        day.finish(large, "pickup")
      }
    }))

    expect replies[1].int_at("stops.size") == 2
    if day.route(day.first).int_at("stops.size") == 4 {
      expect replies[0].text_at("stops.0.status") == "finished"
    } else {
      expect conflict(replies[0]) == "courier_overdue"
    }
  })
}

test "only finishing the stop that a courier is overdue at ends it, and no other report does"
    with scenarios {
  with_server(() => {
    (day, large) = workday.begin_heading()
    small = enter_all_day_job(day.root, "A", "B")
    set_clock("09:15")
    expect day.finish(large, "pickup").status() == 200
    set_clock_after("09:55", -1s)
    expect day.root.get("/jobs/{small}/proposal").text_at("proposal.route") == day.first.route

    set_clock("10:00")
    expect day.obstacle_to(small) == "courier_overdue"
    expect day.finish(large, "pickup").status() == 200
    expect day.obstacle_to(small) == "courier_overdue"
    expect day.set_off(large, "delivery").status() == 200
    expect day.obstacle_to(small) == "courier_overdue"

    expect day.finish(large, "delivery").status() == 200
    expect proposal_for(day.root, small) == proposal_body(day.first.route, 2, 200)
  })
}
