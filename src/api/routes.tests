import server/scenarios
import /src/scenes {
  add_driver, add_user, conflict, enter_all_day_job, job_body, leg_body, legs_body, only_obstacle,
  proposal_body, proposal_for, route_body, signed_in, supply_street, window, with_server,
}
import /src/workday

test "a courier sees only their own routes" with scenarios {
  with_server(() => {
    root = signed_in("root")
    dan = add_user(root, "dan", "dispatcher").client
    (cat, cy) = (add_driver(root, "cat", 10), add_driver(root, "cy", 10))
    expect dan.get("/routes").int_at("items.size") == 2
    expect cat.client.get("/routes").int_at("items.size") == 1
    expect cat.client.get("/routes").text_at("items.0.id") == cat.route
    expect cat.client.get("/routes/{cat.route}").text_at("courier") == cat.id
    expect cat.client.get("/routes/{cy.route}").status() == 404
    expect cat.client.post("/routes/{cat.route}/close", "").status() == 403
  })
}

test "a vehicle and a courier each have one open route at a time" with scenarios {
  with_server(() => {
    root = signed_in("root")
    (cat, cy) = (add_driver(root, "cat", 10), add_user(root, "cy", "courier"))
    _ = root.put("/vehicles/spare", `{"capacity":10}`)
    expect root.post("/routes", route_body("cat", cy.id)).text_at("error") == "vehicle_busy"
    expect root.post("/routes", route_body("spare", cat.id)).text_at("error") == "courier_busy"

    expect root.post("/routes/{cat.route}/close", "").status() == 204
    expect root.post("/routes", route_body("cat", cat.id)).status() == 201
    expect cat.client.get("/routes?is_closed=true").text_at("items.0.id") == cat.route
  })
}

test "a route needs a real vehicle, a real courier and some time" with scenarios {
  with_server(() => {
    root = signed_in("root")
    (cat, dan) = (add_user(root, "cat", "courier"), add_user(root, "dan", "dispatcher"))
    _ = root.put("/vehicles/van", `{"capacity":10}`)
    expect root.post("/routes", route_body("ghost", cat.id)).text_at("field") == "vehicle"
    expect root.post("/routes", route_body("van", dan.id)).text_at("error") == "unknown_courier"
    expect root.post("/routes", route_body("van", cat.id, "10:00", "10:00")).status() == 400
  })
}

test "an open route follows its vehicle's capacity" with scenarios {
  with_server(() => {
    root = signed_in("root")
    cat = add_driver(root, "cat", 10)
    expect root.put("/vehicles/cat", `{"capacity":4}`).status() == 200
    expect root.get("/routes/{cat.route}").int_at("capacity") == 4
  })
}

test "a slower road is accepted, and the route shows what it makes late" with scenarios {
  with_server(() => {
    root = signed_in("root")
    supply_street(root)
    cat = add_driver(root, "cat", 10)
    job = root.post("/jobs", job_body(1, window("1"), window("2", "09:00", "09:30"))).text_at("id")
    confirmed = root.post("/jobs/{job}/confirm", proposal_for(root, job))
    expect confirmed.json_at("stops.1.expected.is_late") == "false"
    expect root.post("/legs", legs_body([leg_body("1", "2", 3_600, 1)])).status() == 204
    expect root.get("/routes/{cat.route}").json_at("stops.1.expected.is_late") == "true"
  })
}

test "a closed route can be closed again, takes no job and keeps its capacity" with scenarios {
  with_server(() => {
    (day, _) = workday.begin_heading()
    (small, route) = (enter_all_day_job(day.root, "A", "B"), day.second.route)
    offer = day.root.get("/jobs/{small}/proposal?route={route}").json_at("proposal")
    expect offer == proposal_body(route, 0, 200)
    for _ in 0..2 {
      expect day.root.post("/routes/{route}/close", "").status() == 204
    }

    expect conflict(day.confirm(small, offer)) == "closed"
    expect only_obstacle(day.root.get("/jobs/{small}/proposal?route={route}")) == (route, "closed")
    expect day.set_capacity("blue", 1).status() == 200
    expect day.route(day.second).int_at("capacity") == 10
  })
}
