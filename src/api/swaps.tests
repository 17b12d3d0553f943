import tasks
import server/scenarios { Reply, main_host, power_loss, start, stored_rows }
import /src/scenes {
  Driver, add_driver, add_user, bad_field, book_all_day_job, conflict, plan_of, proposal_body,
  proposal_for, route_body, set_clock, signed_in, supply_street, swap_vehicle, with_server,
}
import /src/workday { Day, only_later }

// The job that the route `first` is waiting for has a load of 4. Two vehicles are free.
fn begin_with_spares() -> (Day, Text) {
  (day, later) = workday.begin_waiting()
  _ = day.set_capacity("spare", 10)
  _ = day.set_capacity("truck", 20)
  (day, later)
}

fn Day.swap(self, driver: Driver, vehicle: Str) -> Reply {
  swap_vehicle(@dispatcher, driver.route, vehicle)
}

// Its name and its capacity.
fn vehicle_of(shown: Reply) -> (Text, Int) { (shown.text_at("vehicle"), shown.int_at("capacity")) }

test "a dispatcher swaps a route's vehicle, and its courier sees that after a crash"
    with scenarios {
  with_server(() => {
    (day, _) = begin_with_spares()
    (courier, route) = (day.first.client, day.first.route)
    expect swap_vehicle(courier, route, "truck").status() == 403
    swapped = day.swap(day.first, "truck")
    expect swapped.status() == 200 and vehicle_of(swapped) == ("truck", 20)
    expect plan_of(swapped) == only_later
    expect courier.get("/routes/{route}").body == swapped.body

    power_loss()
    start([])
    expect courier.get("/routes/{route}").body == swapped.body
  })
}

test "proposals, confirmations and moves go by the new vehicle" with scenarios {
  with_server(() => {
    (day, _) = begin_with_spares()
    heavy = day.enter_noon_job(15)
    refused = day.root.get("/jobs/{heavy}/proposal")
    expect refused.json_at("proposal") == "null"
    for n in 0..2 {
      expect refused.text_at("obstacles.{n}.reason") == "vehicle_too_small"
    }

    _ = day.swap(day.first, "truck")
    (offer, route) = (proposal_for(day.root, heavy), day.first.route)
    expect offer == proposal_body(route, 0, 200)
    expect day.confirm(heavy, offer).status() == 200

    path = "/jobs/{heavy}/move"
    expect day.root.get(path).text_at("obstacles.0.reason") == "vehicle_too_small"
    _ = day.set_capacity("lorry", 15)
    _ = day.swap(day.second, "lorry")
    move = day.root.get(path).json_at("proposal")
    _ = day.swap(day.second, "blue")
    expect conflict(day.root.post(path, move)) == "stale_proposal"
    _ = day.swap(day.second, "lorry")
    expect day.root.post(path, move).status() == 200
  })
}

test "a route follows its new vehicle's capacity, and the old one is free" with scenarios {
  with_server(() => {
    (day, _) = begin_with_spares()
    _ = day.swap(day.first, "spare")
    expect day.set_capacity("spare", 12).status() == 200
    for capacity in [30, 1] {
      expect day.set_capacity("red", capacity).status() == 200
      expect vehicle_of(day.route(day.first)) == ("spare", 12)
    }

    third = add_user(day.root, "di", "courier").id
    expect conflict(day.root.post("/routes", route_body("spare", third))) == "vehicle_busy"
    expect day.root.post("/routes", route_body("red", third)).status() == 201
  })
}

test "a courier carries on in the new vehicle, which the route keeps once it's closed"
    with scenarios {
  with_server(() => {
    (day, later) = begin_with_spares()
    set_clock("15:00")
    _ = day.finish(later, "pickup")
    set_clock("15:05")
    swapped = day.swap(day.first, "spare")
    expect plan_of(swapped) == "sets off 15:00, A finished, B heading 15:10"
    expect swapped.text_at("stops.0.finished_at") == "2027-03-01T15:00:00.000Z"
    expect swapped.int_at("stops.0.load_after") == 4

    expect day.finish(later, "delivery").status() == 200
    expect day.root.post("/routes/{day.first.route}/close", "").status() == 204
    for vehicle in ["red", "spare", "blue", "ghost", ""] {
      expect conflict(day.swap(day.first, vehicle)) == "closed"
    }

    expect vehicle_of(day.route(day.first)) == ("spare", 10)
  })
}

test "a swap that's refused, or names the route's own vehicle, changes nothing" with scenarios {
  with_server(() => {
    (day, _) = begin_with_spares()
    for small in ["blue", "bike"] { _ = day.set_capacity(small, 3) }
    (before, rows) = (day.route(day.first).body, stored_rows())
    for unknown in ["ghost", "", "x".repeat(101)] {
      expect bad_field(day.swap(day.first, unknown)) == "vehicle"
      expect swap_vehicle(day.dispatcher, "unknown", unknown).status() == 404
    }

    expect conflict(day.swap(day.first, "blue")) == "vehicle_busy"
    expect conflict(day.swap(day.first, "bike")) == "overloaded"
    same = day.swap(day.first, "red")
    expect same.status() == 200 and same.body == before
    expect day.route(day.first).body == before and stored_rows() == rows
  })
}

test "a swap changes only the vehicle, whatever the route and its courier are doing"
    with scenarios {
  with_server(() => {
    (day, _) = begin_with_spares()
    _ = day.root.post("/users/{day.first.id}/{each("enable", "disable")}", "")

    // The courier is waiting, just leaving, late, or past the end of their shift.
    set_clock(each("14:49", "14:50", "16:30", "19:00"))
    before = day.route(day.first)
    expect plan_of(day.swap(day.first, "spare")) == plan_of(before)
    expect day.route(day.first).body == before.body.replace(`"red"`, `"spare"`)
  })
}

test "a route can be swapped before its shift starts" with scenarios {
  with_server(() => {
    root = signed_in("root")
    supply_street(root)
    cat = add_driver(root, "cat", 10, starts: "10:00")
    _ = book_all_day_job(root, "2", "8")
    _ = root.put("/vehicles/spare", `{"capacity":10}`)
    expected = root.get("/routes/{cat.route}").body.replace(`"cat"`, `"spare"`)
    expect swap_vehicle(root, cat.route, "spare").body == expected
  })
}

test "a route keeps its place in a tie" with scenarios {
  with_server(() => {
    (day, _) = begin_with_spares()
    job = day.enter_noon_job(1)
    for (driver, vehicle) in [(day.first, "truck"), (day.second, "red")] {
      expect day.swap(driver, vehicle).status() == 200
      expect day.root.get("/jobs/{job}/proposal").text_at("proposal.route") == day.first.route
    }
  })
}

test "a smaller vehicle can take over only once the load that it can't hold is delivered"
    with scenarios {
  with_server(() => {
    (day, later) = begin_with_spares()
    heavy = day.enter_noon_job(15)
    _ = day.swap(day.first, "truck")
    _ = day.book(heavy)
    for kind in ["pickup", "delivery"] {
      expect conflict(day.swap(day.first, "spare")) == "overloaded"
      expect vehicle_of(day.finish(heavy, kind)) == ("truck", 20)
    }

    expect day.set_capacity("truck", 14).status() == 200
    swapped = day.swap(day.first, "spare")
    expect vehicle_of(swapped) == ("spare", 10) and swapped.int_at("stops.0.load_after") == 15
    power_loss()
    start([])
    expect day.route(day.first).body == swapped.body

    // The truck's load gets in the way of nothing that follows.
    expect conflict(day.set_capacity("spare", 3)) == "overloaded"
    expect day.set_capacity("spare", 4).status() == 200
    expect day.root.post("/jobs/{later}/withdraw", "").status() == 200
    expect vehicle_of(day.book(later)) == ("spare", 4)
  })
}

test "repeating a swap's idempotency key doesn't undo a later swap" with scenarios {
  with_server(() => {
    (day, _) = begin_with_spares()
    keyed = day.dispatcher.with_header("idempotency-key", "k")
    first_reply = swap_vehicle(keyed, day.first.route, "spare")
    expect vehicle_of(first_reply) == ("spare", 10)
    _ = day.swap(day.first, "truck")
    expect swap_vehicle(keyed, day.first.route, "spare").body == first_reply.body
    expect conflict(swap_vehicle(keyed, day.first.route, "red")) == "key_reused"
    expect vehicle_of(day.route(day.first)) == ("truck", 20)
  })
}

test "of two dispatchers who swap to one vehicle at once, just one succeeds" with scenarios {
  with_server(() => {
    (day, _) = begin_with_spares()
    dispatchers = [day.dispatcher, add_user(day.root, "dee", "dispatcher").client]
    drivers = [day.first, day.second]
    replies = simulate(only: [], () => tasks.map_index(2, i => {
      swap_vehicle(dispatchers[i], drivers[i].route, "spare")
    }))

    loser = if replies[0].status() == 200 { 1 } else { 0 }
    expect replies[1 - loser].status() == 200 and conflict(replies[loser]) == "vehicle_busy"
    expect day.route(drivers[1 - loser]).text_at("vehicle") == "spare"
    expect day.route(drivers[loser]).text_at("vehicle") == ["red", "blue"][loser]
  })
}

test "of a swap and a change that rules it out, just one succeeds" with scenarios {
  set_time_limit(5m)
  with_server(() => {
    (day, _) = begin_with_spares()
    _ = day.swap(day.first, "truck")
    (heavy, third) = (day.enter_noon_job(15), add_user(day.root, "di", "courier").id)
    offer = proposal_for(day.root, heavy)

    // Each rival has its status and the swap's refusal if it wins, and its own refusal if it loses.
    (method, path, body, won, swap_refusal, rival_refusal) = each(
      ("POST", "/routes", route_body("spare", third), 201, "vehicle_busy", "vehicle_busy"),
      ("PUT", "/vehicles/spare", `{"capacity":3}`, 200, "overloaded", "overloaded"),
      ("POST", "/jobs/{heavy}/confirm", offer, 200, "overloaded", "stale_proposal"),
    )

    replies = simulate(only: [], () => tasks.map_index(2, i => {
      if i == 0 { day.swap(day.first, "spare") } else { day.root.call(method, path, body) }
    }))

    if day.route(day.first).text_at("vehicle") == "spare" {
      expect replies[0].status() == 200 and conflict(replies[1]) == rival_refusal
    } else {
      expect conflict(replies[0]) == swap_refusal and replies[1].status() == won
    }
  })
}

test "a swap and a report that race both count" with scenarios {
  with_server(() => {
    (day, later) = begin_with_spares()
    statuses = simulate(only: [], () => tasks.map_index(2, i => {
      if i == 0 {
        day.swap(day.first, "spare").status()
      } else {
        day.finish(later, "pickup").status()
      }
    }))

    shown = day.route(day.first)
    expect statuses == [200, 200] and vehicle_of(shown) == ("spare", 10)
    expect plan_of(shown) == "sets off 14:50, A finished, B planned 15:00"
  })
}

test "whatever fails, just one of a swap's two vehicles is busy, and a retry succeeds"
    with scenarios {
  set_time_limit(5m)
  with_server(() => {
    (day, _) = begin_with_spares()
    main_host().set_clock_speed(100)
    retrying = day.dispatcher.with_header("idempotency-key", "k")
    reply = simulate(() => swap_vehicle(retrying, day.first.route, "truck"))

    saved = vehicle_of(day.route(day.first))
    expect saved == ("truck", 20) or (saved == ("red", 10) and reply.end is not :status(200))
    expect conflict(day.swap(day.second, saved.0)) == "vehicle_busy"
    for free in [if saved.0 == "red" { "truck" } else { "red" }, "blue"] {
      expect day.swap(day.second, free).status() == 200
    }

    retried = swap_vehicle(retrying, day.first.route, "truck")
    expect vehicle_of(retried) == ("truck", 20) and plan_of(retried) == only_later
    expect day.route(day.first).body == retried.body
  })
}
