import server/scenarios
import /src/scenes { add_user, bad_field, leg_body, legs_body, signed_in, with_server }

const there = `{"from":"a","to":"b","seconds":60,"cost":5}`
const slower = `{"from":"a","to":"b","seconds":90,"cost":5}`
const back = `{"from":"b","to":"a","seconds":70,"cost":6}`

test "a manager adds and replaces legs" with scenarios {
  with_server(() => {
    root = signed_in("root")
    dan = add_user(root, "dan", "dispatcher").client
    expect root.post("/legs", legs_body([there, back])).status() == 204
    expect root.post("/legs", legs_body([slower])).status() == 204
    expect dan.post("/legs", legs_body([there])).status() == 403
    expect dan.get("/legs").json_at("items") == "[{slower},{back}]"
  })
}

test "a batch with a bad leg saves nothing" with scenarios {
  with_server(() => {
    root = signed_in("root")
    loops = `{"from":"a","to":"a","seconds":1,"cost":1}`
    expect root.post("/legs", legs_body([there, loops])).text_at("error") == "same_location"
    expect root.post("/legs", legs_body([there, slower])).text_at("error") == "repeated_leg"
    expect root.post("/legs", legs_body([there, back.replace("70", "-1")])).status() == 400
    expect root.get("/legs").int_at("items.size") == 0
  })
}

// Python's json module, for one, writes each letter that isn't ASCII in six bytes.
test "a full batch is accepted when its Greek addresses are escaped" with scenarios {
  set_time_limit(5m)
  with_server(() => {
    street = `\u03b1`.repeat(35)
    legs = List.filled_by(10_000, n => {
      "\{\"from\":\"{street} {n}\",\"to\":\"{street}\",\"seconds\":60,\"cost\":5}"
    })

    root = signed_in("root")
    expect root.post("/legs", legs_body(legs)).end is :status(204)
    expect root.get("/legs?limit=1").text_at("items.0.to") == "α".repeat(35)
  })
}

test "a leg takes at most 30 days, and costs at most a trillion" with scenarios {
  with_server(() => {
    root = signed_in("root")
    (seconds, cost) = (2_592_000, 1_000_000_000_000)
    expect root.post("/legs", legs_body([leg_body("a", "b", seconds, cost)])).status() == 204
    for (leg, field) in [
      (leg_body("a", "b", seconds + 1, cost), "legs[0].seconds"),
      (leg_body("a", "b", seconds, cost + 1), "legs[0].cost"),
    ] {
      expect bad_field(root.post("/legs", legs_body([leg]))) == field
    }
  })
}

test "a batch has at most 10,000 legs" with scenarios {
  set_time_limit(5m)
  with_server(() => {
    legs = List.filled_by(10_001, n => leg_body("{n}", "b", 60, 5))
    expect bad_field(signed_in("root").post("/legs", legs_body(legs))) == "legs"
  })
}
