// Data folders that earlier versions wrote, which this one has to open.
import server/scenarios { TestClient, power_loss, start }
import ./main
import ./scenes { conflict, crash_and_restart_at, plan_of, set_clock, signed_in, swap_vehicle }

// Starts the server on this data folder, at a time such as "09:05".
fn with_saved_data(files: [(Str, [u8])], clock: Str, scene: fn()) {
  scenarios.run(main.main, autostart: false, () => {
    for (name, bytes) in files { scenarios.write_file("data/{name}", bytes) }
    set_clock(clock)
    start([])
    scene()
  })
}

// A scene wrote this at 09:00, before couriers could wait. It has four routes, whose couriers are
// cat, cy, di and ed. They start at 08:00, 09:02, 10:00 and 09:00. Each has a job from A to B at
// 15:00, and the last has had its pickup reported. A job from X to Y at 09:00 is waiting.
const saved_by_v1 = embed "saved_by_v1/"

data OldRoute { id: Text, job: Text, courier: TestClient }

fn v1_routes(root: TestClient) -> List<OldRoute> {
  listed = root.get("/routes")
  List.filled_by(4, n => OldRoute {
    id: listed.text_at("items.{n}.id"),
    job: listed.text_at("items.{n}.stops.0.job"),
    courier: signed_in(["cat", "cy", "di", "ed"][n]),
  })
}

test "in old data, a fixed stop stays fixed, and any other gets its wait" with scenarios {
  with_saved_data(saved_by_v1, "09:05", () => {
    root = signed_in("root")
    routes = v1_routes(root)
    plans: List<Text> = [
      "sets off 09:00, A heading 15:00, B planned 15:10",
      "sets off 09:02, A heading 15:00, B planned 15:10",
      "sets off 14:50, A planned 15:00, B planned 15:10",
      "sets off 09:00, A finished, B heading 15:00",
    ]

    expect routes.map(route => plan_of(root.get("/routes/{route.id}"))) == plans
    waiting = root.get("/jobs?is_confirmed=false").text_at("items.0.id")
    refused = root.get("/jobs/{waiting}/proposal")
    expect refused.json_at("proposal") == "null"
    expect refused.text_at("obstacles.0.reason") == "no_time"

    for clock in ["07:00", "11:00"] {
      crash_and_restart_at(clock)
      expect routes.map(route => plan_of(root.get("/routes/{route.id}"))) == plans
    }
  })
}

test "in old data, a job that isn't under way can be moved and withdrawn" with scenarios {
  with_saved_data(saved_by_v1, "09:05", () => {
    root = signed_in("root")
    routes = v1_routes(root)
    expect conflict(root.post("/jobs/{routes[0].job}/withdraw", "")) == "under_way"

    job = routes[2].job
    moved = root.post("/jobs/{job}/move", root.get("/jobs/{job}/move").json_at("proposal"))
    expect moved.text_at("id") == routes[0].id and moved.int_at("stops.size") == 4
    expect plan_of(root.post("/jobs/{job}/withdraw", ""))
      == "sets off 09:00, A heading 15:00, B planned 15:10"
  })
}

test "in old data, a route's vehicle can be swapped" with scenarios {
  with_saved_data(saved_by_v1, "09:05", () => {
    root = signed_in("root")
    route = v1_routes(root)[3]
    _ = root.put("/vehicles/spare", `{"capacity":10}`)
    expect swap_vehicle(root, route.id, "spare").status() == 200
    crash_and_restart_at("11:00")
    expect route.courier.get("/routes/{route.id}").text_at("vehicle") == "spare"
    expect plan_of(root.get("/routes/{route.id}")) == "sets off 09:00, A finished, B heading 15:00"
  })
}

// A scene wrote this while a route still saved where its vehicle took over. It has two routes, from
// 08:00 to 18:00, that each took a load of 9 from A (09:00 to 09:30, with 5 minutes of loading) to
// B (09:00 to 22:00). The first was reported at 09:15 and 09:25, and then swapped to the vehicle
// spare, which holds 6. The second was reported at 09:40 and 18:05, and then closed.
const saved_with_swaps = embed "saved_with_swaps/"

test "in old data, a route that was swapped opens, and takes a new capacity" with scenarios {
  with_saved_data(saved_with_swaps, "19:00", () => {
    root = signed_in("root")
    swapped = root.get("/routes")
    expect swapped.text_at("items.0.vehicle") == "spare"
    expect swapped.int_at("items.0.stops.0.load_after") == 9

    expect root.put("/vehicles/spare", `{"capacity":4}`).status() == 200
    power_loss()
    start([])
    expect root.get("/routes").body == swapped.body.replace(`"capacity":6`, `"capacity":4`)
  })
}

test "in old data, a route shows which stops were late, and whether it overran" with scenarios {
  with_saved_data(saved_with_swaps, "19:00", () => {
    was_late = each(false, true)
    listed = signed_in("root").get("/routes?is_closed={was_late}")
    expect listed.json_at("items.0.stops.0.is_late") == "{was_late}"
    expect listed.json_at("items.0.stops.1.is_late") == "false"
    expect listed.json_at("items.0.overruns") == "{was_late}"
  })
}
