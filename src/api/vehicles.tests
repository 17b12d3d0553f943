import server/scenarios { anonymous }
import /src/scenes { add_user, signed_in, with_server }

test "a vehicle needs a token and a capacity above zero" with scenarios {
  with_server(() => {
    root = signed_in("root")
    expect root.put("/vehicles/van", `{"capacity":10}`).body == `{"name":"van","capacity":10}`
    expect root.put("/vehicles/van", `{"capacity":0}`).status() == 400
    expect anonymous().put("/vehicles/van", `{"capacity":10}`).status() == 401
  })
}

test "a dispatcher lists vehicles a page at a time, but can't set them up" with scenarios {
  with_server(() => {
    root = signed_in("root")
    dan = add_user(root, "dan", "dispatcher").client
    for name in ["bike", "van"] { _ = root.put("/vehicles/{name}", `{"capacity":10}`) }
    expect dan.put("/vehicles/truck", `{"capacity":10}`).status() == 403

    first = dan.get("/vehicles?limit=1")
    expect first.text_at("items.0.name") == "bike"
    expect dan.get("/vehicles?cursor={first.text_at("next")}").body
      == `{"items":[{"name":"van","capacity":10}],"next":null}`
  })
}

test "a vehicle's name may have a slash" with scenarios {
  with_server(() => {
    root = signed_in("root")
    expect root.put("/vehicles/van%2012%2FA", `{"capacity":10}`).status() == 200
    expect root.get("/vehicles").text_at("items.0.name") == "van 12/A"
  })
}

test "a vehicle's name has at most 100 bytes" with scenarios {
  with_server(() => {
    root = signed_in("root")
    longest = "%2F".repeat(100)
    expect root.put("/vehicles/{longest}", `{"capacity":10}`).text_at("name") == "/".repeat(100)
    refused = root.put("/vehicles/{longest}x", `{"capacity":10}`)
    expect refused.status() == 400 and refused.text_at("field") == "name"
  })
}
