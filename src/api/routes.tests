import server/scenarios
import /src/scenes { add_driver, add_user, route_body, signed_in, with_server }

test "a courier sees only their own routes" with scenarios {
  with_server(() => {
    root = signed_in("root")
    dan = add_user(root, "dan", "dispatcher").client
    (cat, cy) = (add_driver(root, "cat", 10), add_driver(root, "cy", 10))
    expect dan.get("/routes").int_at("items.size") == 2
    expect cat.client.get("/routes").int_at("items.size") == 1
    expect cat.client.get("/routes").text_at("items.0.id") == cat.route
    expect cat.client.get("/routes/{cat.route}").text_at("courier") == cat.id
    expect cat.client.get("/routes/{cy.route}").status() == 404
    expect cat.client.post("/routes/{cat.route}/close", "").status() == 403
  })
}

test "a vehicle and a courier each have one open route at a time" with scenarios {
  with_server(() => {
    root = signed_in("root")
    (cat, cy) = (add_driver(root, "cat", 10), add_user(root, "cy", "courier"))
    _ = root.put("/vehicles/spare", `{"capacity":10}`)
    expect root.post("/routes", route_body("cat", cy.id)).text_at("error") == "vehicle_busy"
    expect root.post("/routes", route_body("spare", cat.id)).text_at("error") == "courier_busy"

    expect root.post("/routes/{cat.route}/close", "").status() == 204
    expect root.post("/routes", route_body("cat", cat.id)).status() == 201
    expect cat.client.get("/routes?is_closed=true").text_at("items.0.id") == cat.route
  })
}

test "a route needs a real vehicle, a real courier and some time" with scenarios {
  with_server(() => {
    root = signed_in("root")
    (cat, dan) = (add_user(root, "cat", "courier"), add_user(root, "dan", "dispatcher"))
    _ = root.put("/vehicles/van", `{"capacity":10}`)
    expect root.post("/routes", route_body("ghost", cat.id)).text_at("field") == "vehicle"
    expect root.post("/routes", route_body("van", dan.id)).text_at("error") == "unknown_courier"
    expect root.post("/routes", route_body("van", cat.id, "10:00", "10:00")).status() == 400
  })
}

test "an open route follows its vehicle's capacity" with scenarios {
  with_server(() => {
    root = signed_in("root")
    cat = add_driver(root, "cat", 10)
    expect root.put("/vehicles/cat", `{"capacity":4}`).status() == 200
    expect root.get("/routes/{cat.route}").int_at("capacity") == 4
  })
}
