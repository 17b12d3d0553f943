// Tests of the whole server. The first three find each HTTP route by themselves.
import json
import tasks
import server/access_test { Customer }
import server/request_search
import server/scenarios {
  anonymous, fill_in_path, power_loss, served_routes, start, stored_rows, wait,
}
import server/two_worlds
import ./scenes {
  add_driver, add_user, book_all_day_job, enter_all_day_job, hand_over, leg_body, legs_body,
  moment_at, proposal_for, report, route_body, set_off, signed_in, supply_street, swap_vehicle,
  with_server,
}

// Those whom the server keeps apart are its couriers, so each "customer" is one of them.
fn set_up_courier(name: Str) -> Customer {
  root = signed_in("root")
  manager = add_user(root, "manager-{name}", "manager").client
  dispatcher = add_user(root, "dispatcher-{name}", "dispatcher").client
  _ = add_user(root, "admin-{name}", "admin")
  legs = [leg_body("0", "1", 60, 1), leg_body("1", "2", 60, 1), leg_body("2", "1", 60, 1)]
  _ = manager.post("/legs", legs_body(legs))

  // The courier's first route is closed, and the second has a job that's been picked up.
  var courier = add_driver(manager, name, 3)
  _ = dispatcher.post("/routes/{courier.route}/close", "")
  courier.route = dispatcher.post("/routes", route_body(name, courier.id)).text_at("id")
  for load in [1, 2, 3] {
    job = enter_all_day_job(dispatcher, "1", "2", load)
    offer = dispatcher.get("/jobs/{job}/proposal?route={courier.route}").json_at("proposal")
    if load < 3 { _ = dispatcher.post("/jobs/{job}/confirm", offer) }
    if load == 1 {
      _ = set_off(courier.client, courier.route, job, "pickup")
      _ = report(courier.client, courier.route, job, "pickup")
    }
  }

  // Another job is moved to a relief van, and then withdrawn.
  (relief, moved) =
    (add_driver(manager, "relief-{name}", 3, "12:00"), enter_all_day_job(dispatcher, "1", "2"))
  placement = dispatcher.get("/jobs/{moved}/proposal?route={courier.route}").json_at("proposal")
  _ = dispatcher.post("/jobs/{moved}/confirm", placement)
  move = dispatcher.get("/jobs/{moved}/move?route={relief.route}").json_at("proposal")
  _ = dispatcher.post("/jobs/{moved}/move", move)
  _ = dispatcher.post("/jobs/{moved}/withdraw", "")

  _ = dispatcher.put(
    "/routes/{courier.route}/courier",
    json.object().put("courier", courier.id).finish(),
  )
  _ = manager.put("/vehicles/spare-{name}", `{"capacity":3}`)
  _ = swap_vehicle(dispatcher, courier.route, "spare-{name}")
  absent = add_user(manager, "absent-{name}", "courier")
  _ = absent.client.post(
    "/password",
    "\{\"old_password\":\"absent-{name} password\",\"password\":\"another one\"}",
  )
  for step in ["disable", "enable"] { _ = manager.post("/users/{absent.id}/{step}", "") }

  spare = signed_in(name)
  Customer {
    people: [courier.client],
    staff: [root, manager, dispatcher],
    staff_only: [
      "/users/*", "/vehicles/*", "/legs", "/jobs/*", "POST /routes", "/routes/:id/courier",
      "/routes/:id/vehicle", "/routes/:id/close",
    ],
    refused: [
      (dispatcher, "POST PUT /users/*"),
      (dispatcher, "PUT /vehicles/*"),
      (dispatcher, "POST /legs"),
    ],
    leavers: [(spare, spare.new_request("POST", "/logout", ""))],
  }
}

test "each route keeps couriers apart, and refuses a role that's too low" with scenarios {
  set_time_limit(5m)
  access_test.run(with_server, set_up_courier)
}

test "no sequence of requests breaks a rule" (seed: request_search.Seed) with scenarios {
  set_time_limit(5m)
  request_search.run(with_server, seed, set_up_courier)
}

// A request that needs another body has to be given one here. Those that take a password aren't,
// since the library limits what they store.
test "no request that a courier can keep repeating makes the store grow" with scenarios {
  set_time_limit(5m)
  with_server(() => {
    root = signed_in("root")
    supply_street(root)
    cat = add_driver(root, "cat", 10)
    job = book_all_day_job(root, "2", "8")
    bodies = [
      "",
      json.object().put("job", job).put("kind", "pickup").finish(),
      json.object().put("courier", cat.id).finish(),
      `{"vehicle":"cat"}`,
    ]

    var sent = 0
    for (method, pattern) in served_routes() {
      for path in fill_in_path(pattern, [cat.route, job, cat.id]) {
        for body in bodies {
          client = signed_in("cat")
          _ = client.call(method, path, body)
          row_count = stored_rows().size
          sent += 1
          _ = client.with_header("idempotency-key", "{sent}").call(method, path, body)
          expect stored_rows().size <= row_count
        }
      }
    }

    // The requests got as far as saving something.
    expect root.get("/routes/{cat.route}").text_at("stops.0.status") == "finished"
  })
}

type Secret = opened | booked | withdrawn | reported | handed_over | swapped | closed

// Cy has a route on either side of Cat's, to show up a leak through a page's cursor.
test "a courier can't tell what happens on another's route, or that it exists" with scenarios {
  set_time_limit(5m)
  secret = each(Secret.all)
  two_worlds.run(with_server, worlds => {
    root = signed_in("root")
    legs = [leg_body("0", "1", 60, 1), leg_body("1", "2", 60, 1), leg_body("2", "1", 60, 1)]
    _ = root.post("/legs", legs_body(legs))
    cy = add_driver(root, "cy", 10)
    _ = root.post("/routes/{cy.route}/close", "")
    (cat, spare) = (add_driver(root, "cat", 10), add_user(root, "spare", "courier"))
    _ = root.put("/vehicles/spare", `{"capacity":10}`)
    (booked, waiting) = (book_all_day_job(root, "1", "2"), enter_all_day_job(root, "1", "2"))
    offer = proposal_for(root, waiting)
    if secret is :withdrawn { _ = root.post("/jobs/{waiting}/confirm", offer) }
    if secret is :closed {
      for kind in ["pickup", "delivery"] { _ = report(cat.client, cat.route, booked, kind) }
    }

    _ = root.post("/routes", route_body("cy", cy.id))
    _ = worlds.secretly(owner: root, outsiders: [cy.client, anonymous()], () => match secret {
      :opened => root.post("/routes", route_body("spare", spare.id))
      :booked => root.post("/jobs/{waiting}/confirm", offer)
      :withdrawn => root.post("/jobs/{waiting}/withdraw", "")
      :reported => report(cat.client, cat.route, booked, "pickup")
      :handed_over => hand_over(root, cat.route, spare.id)
      :swapped => swap_vehicle(root, cat.route, "spare")
      :closed => root.post("/routes/{cat.route}/close", "")
    })

    for kind in ["pickup", "delivery"] {
      for job in [booked, waiting] {
        _ = set_off(cy.client, cat.route, job, kind)
        _ = report(cy.client, cat.route, job, kind)
      }
    }

    _ = hand_over(cy.client, cat.route, cy.id)
    _ = swap_vehicle(cy.client, cat.route, "spare")
    _ = cy.client.post("/jobs/{waiting}/withdraw", "")
    _ = cy.client.post("/jobs/{waiting}/move", offer)
    _ = cy.client.delete("/jobs/{waiting}")
    worlds.also_get(["/routes?limit=1", "/routes?is_closed=true&limit=1"])
  })
}

// Each run has a different fault: a crash, a power loss, a full disk or a failed sync.
test "whatever fails, a confirmed job is kept, and a retry doesn't add it twice" with scenarios {
  set_time_limit(5m)
  with_server(() => {
    root = signed_in("root")
    supply_street(root)
    cat = add_driver(root, "cat", 10)
    job = enter_all_day_job(root, "2", "8")
    offer = proposal_for(root, job)
    retrying = root.with_header("idempotency-key", "k")
    reply = simulate(() => retrying.post("/jobs/{job}/confirm", offer))

    is_confirmed = root.get("/jobs/{job}").json_at("route") != "null"
    if reply.end is :status(200) { expect is_confirmed }
    expect root.get("/routes/{cat.route}").int_at("stops.size") == if is_confirmed { 2 } else { 0 }

    expect retrying.post("/jobs/{job}/confirm", offer).status() == 200
    expect root.get("/routes/{cat.route}").int_at("stops.size") == 2
  })
}

test "whatever fails, a report is kept, and a retry finishes no other stop" with scenarios {
  set_time_limit(5m)
  with_server(() => {
    root = signed_in("root")
    supply_street(root)
    cat = add_driver(root, "cat", 10)
    job = book_all_day_job(root, "2", "8")
    wait(5m)
    reply = simulate(() => report(cat.client, cat.route, job, "pickup"))

    saved = root.get("/routes/{cat.route}")
    is_finished = saved.text_at("stops.0.status") == "finished"
    if reply.end is :status(200) {
      expect saved.text_at("stops.0.finished_at") == reply.text_at("stops.0.finished_at")
    }

    // The retry has no idempotency key. It keeps the first report's time, if that was saved.
    wait(1m)
    retried = report(cat.client, cat.route, job, "pickup")
    finished_at = retried.text_at("stops.0.finished_at")
    if is_finished { expect finished_at == saved.text_at("stops.0.finished_at") }
    expect retried.text_at("stops.1.status") == "heading"

    // The drive to the delivery still starts from the report.
    power_loss()
    start([])
    restored = cat.client.get("/routes/{cat.route}")
    expect restored.text_at("stops.0.finished_at") == finished_at
    expect restored.text_at("stops.1.status") == "heading"
    expect moment_at(restored, "stops.1.expected.begins_at")
      == moment_at(restored, "stops.0.finished_at") + 6m
  })
}

test "whatever fails, a route that's handed over has one courier, and keeps its progress"
    with scenarios {
  set_time_limit(5m)
  with_server(() => {
    root = signed_in("root")
    supply_street(root)
    (cat, cy) = (add_driver(root, "cat", 10), add_user(root, "cy", "courier"))
    job = book_all_day_job(root, "2", "8")
    replaying = cat.client.with_header("idempotency-key", "k")
    picked_up = report(replaying, cat.route, job, "pickup").json_at("stops.0")
    reply = simulate(() => hand_over(root, cat.route, cy.id))

    courier = root.get("/routes/{cat.route}").text_at("courier")
    is_handed_over = courier == cy.id
    expect is_handed_over or courier == cat.id
    if reply.end is :status(200) { expect is_handed_over }
    for (client, is_theirs) in [(cat.client, not is_handed_over), (cy.client, is_handed_over)] {
      expect client.get("/routes/{cat.route}").status() == if is_theirs { 200 } else { 404 }
      expect client.get("/routes").int_at("items.size") == if is_theirs { 1 } else { 0 }
    }

    // Repeating a report's idempotency key doesn't show Cat the route again.
    expect report(replaying, cat.route, job, "pickup").contains(job) == not is_handed_over

    expect hand_over(root, cat.route, cy.id).status() == 200
    power_loss()
    start([])
    expect not report(replaying, cat.route, job, "pickup").contains(job)
    expect report(cat.client, cat.route, job, "delivery").status() == 404
    expect report(cy.client, cat.route, job, "delivery").json_at("stops.0") == picked_up
  })
}

test "a confirmation that races a report never goes ahead of the courier's next stop"
    with scenarios {
  with_server(() => {
    root = signed_in("root")
    supply_street(root)
    cat = add_driver(root, "cat", 10)
    (first, second) = (book_all_day_job(root, "1", "9"), enter_all_day_job(root, "2", "3"))
    offer = proposal_for(root, second)
    replies = simulate(only: [], () => tasks.map_index(2, i => {
      if i == 0 {
        root.post("/jobs/{second}/confirm", offer)
      } else {
        report(cat.client, cat.route, first, "pickup")
      }
    }))

    // Cat is still heading for whichever stop the reply to the report named.
    heading = root.get("/routes/{cat.route}").text_at("stops.1.job")
    expect heading == replies[1].text_at("stops.1.job")
    expect replies[0].status() == if heading == second { 200 } else { 409 }
  })
}

test "of a confirmation and a change that rules it out, just one succeeds" with scenarios {
  with_server(() => {
    root = signed_in("root")
    supply_street(root)
    cat = add_driver(root, "cat", 10)
    job = enter_all_day_job(root, "2", "8", 6)
    offer = proposal_for(root, job)

    // Each rival has its status if it wins, and the confirmation's if that loses.
    (method, path, body, won, lost) = each(
      ("POST", "/routes/{cat.route}/close", "", 204, 409),
      ("PUT", "/vehicles/cat", `{"capacity":5}`, 200, 409),
      ("DELETE", "/jobs/{job}", "", 204, 404),
    )

    statuses = simulate(only: [], () => tasks.map_index(2, i => {
      if i == 0 {
        root.post("/jobs/{job}/confirm", offer).status()
      } else {
        root.call(method, path, body).status()
      }
    }))

    is_confirmed = root.get("/routes/{cat.route}").int_at("stops.size") == 2
    expect statuses == if is_confirmed { [200, 409] } else { [lost, won] }
  })
}

test "a report that races a handover counts only if it comes first" with scenarios {
  with_server(() => {
    root = signed_in("root")
    supply_street(root)
    (cat, cy) = (add_driver(root, "cat", 10), add_user(root, "cy", "courier"))
    job = book_all_day_job(root, "2", "8")
    replies = simulate(only: [], () => tasks.map_index(2, i => {
      if i == 0 {
        hand_over(root, cat.route, cy.id)
      } else {
        report(cat.client, cat.route, job, "pickup")
      }
    }))

    // The report neither takes the route back, nor changes it behind Cy's back.
    status = cy.client.get("/routes/{cat.route}").text_at("stops.0.status")
    expect status == replies[0].text_at("stops.0.status")
    expect replies[1].status() == if status == "finished" { 200 } else { 404 }
  })
}
