import server/scenarios { anonymous, power_loss, start }
import /src/scenes {
  add_user, bad_field, conflict, enter_all_day_job, enter_job, set_clock, signed_in, window,
  with_server,
}
import /src/workday

test "a vehicle needs a token and a capacity above zero" with scenarios {
  with_server(() => {
    root = signed_in("root")
    expect root.put("/vehicles/van", `{"capacity":10}`).body == `{"name":"van","capacity":10}`
    expect root.put("/vehicles/van", `{"capacity":0}`).status() == 400
    expect anonymous().put("/vehicles/van", `{"capacity":10}`).status() == 401
  })
}

test "a dispatcher lists vehicles a page at a time, but can't set them up" with scenarios {
  with_server(() => {
    root = signed_in("root")
    dan = add_user(root, "dan", "dispatcher").client
    for name in ["bike", "van"] { _ = root.put("/vehicles/{name}", `{"capacity":10}`) }
    expect dan.put("/vehicles/truck", `{"capacity":10}`).status() == 403

    first = dan.get("/vehicles?limit=1")
    expect first.text_at("items.0.name") == "bike"
    expect dan.get("/vehicles?cursor={first.text_at("next")}").body
      == `{"items":[{"name":"van","capacity":10}],"next":null}`
  })
}

test "a vehicle's name may have a slash" with scenarios {
  with_server(() => {
    root = signed_in("root")
    expect root.put("/vehicles/van%2012%2FA", `{"capacity":10}`).status() == 200
    expect root.get("/vehicles").text_at("items.0.name") == "van 12/A"
  })
}

test "a vehicle's name has at most 100 bytes" with scenarios {
  with_server(() => {
    root = signed_in("root")
    longest = "%2F".repeat(100)
    expect root.put("/vehicles/{longest}", `{"capacity":10}`).text_at("name") == "/".repeat(100)
    expect bad_field(root.put("/vehicles/{longest}x", `{"capacity":10}`)) == "name"
  })
}

test "a vehicle's name can't be . or .., or have a control character" with scenarios {
  with_server(() => {
    root = signed_in("root")
    for name in ["%2E", "%2E%2E", "a%0Ab"] {
      refused = root.put("/vehicles/{name}", `{"capacity":10}`)
      expect refused.status() == 400 and refused.text_at("error") == "odd_path"
    }

    expect root.put("/vehicles/a.b", `{"capacity":10}`).status() == 200
  })
}

test "a request's body has at most 64 KiB" with scenarios {
  with_server(() => {
    root = signed_in("root")
    expect root.put("/vehicles/v", `{"capacity":10}`.pad_end(65_536)).status() == 200
    refused = root.put("/vehicles/v", `{"capacity":10}`.pad_end(65_537))
    expect refused.status() == 413 and refused.text_at("error") == "too_large"
  })
}

test "a capacity can be lowered once the load that it can't hold is delivered" with scenarios {
  with_server(() => {
    (day, large) = workday.begin_heading()
    small = enter_all_day_job(day.root, "A", "B")
    for (clock, kind) in [("09:15", "pickup"), ("09:25", "delivery")] {
      expect conflict(day.set_capacity("red", 8)) == "overloaded"
      set_clock(clock)
      expect day.finish(large, kind).status() == 200
    }

    expect day.set_capacity("red", 4).status() == 200
    lowered = day.route(day.first)
    expect lowered.int_at("capacity") == 4 and lowered.int_at("stops.0.load_after") == 9
    power_loss()
    start([])
    expect day.route(day.first).body == lowered.body
    expect day.obstacle_to(enter_job(day.root, 8, window("A"), window("B"))) == "vehicle_too_small"

    offer = day.root.get("/jobs/{small}/proposal?route={day.first.route}").json_at("proposal")
    expect day.confirm(small, offer).int_at("stops.size") == 4
  })
}
