// What a route shows of its lateness, on the whole server.
import json
import server/scenarios
import ./scenes { add_user, enter_job, plan_of, set_clock, set_clock_after, window, with_server }
import ./workday

test "a finished stop shows whether it was reported late, even once its route is closed"
    with scenarios {
  (offset, is_late) = each((-1s, false), (0s, false), (1ms, true), (1s, true))
  with_server(() => {
    (day, large) = workday.begin_heading()
    set_clock_after("09:35", offset)
    expect day.finish(large, "pickup").json_at("stops.0.is_late") == "{is_late}"
    set_clock("09:50")
    expect day.finish(large, "delivery").json_at("stops.1.is_late") == "false"

    expect day.root.post("/routes/{day.first.route}/close", "").status() == 204
    closed = day.route(day.first)
    expect closed.json_at("stops.0.is_late") == "{is_late}"
    expect closed.json_at("stops.1.is_late") == "false"
  })
}

test "a route shows when it's expected to overrun its shift" with scenarios {
  with_server(() => {
    (day, _) = workday.begin_heading()
    for driver in [day.first, day.second] {
      expect day.route(driver).json_at("overruns") == "false"
    }

    for (drive, due, overruns) in [
      (9h, "18:15", true),
      (8h + 44m, "17:59", false),
      (8h + 45m, "18:00", false),
    ] {
      day.set_leg("A", "B", drive)
      shown = day.route(day.first)
      expect plan_of(shown) == "sets off 09:00, A heading 09:10, B planned {due}"
      expect shown.json_at("stops.1.expected.is_late") == "false"
      expect shown.json_at("overruns") == "{overruns}"
    }

    // With no report, the rest of the route slips. One with no stops has nothing to overrun with.
    set_clock("19:00")
    expect day.route(day.first).json_at("overruns") == "true"
    expect day.route(day.second).json_at("overruns") == "false"
  })
}

test "a route that's done shows whether it overran, also in the list of closed routes"
    with scenarios {
  (reported, overruns) = each(("18:00", false), ("18:05", true))
  with_server(() => {
    (day, large) = workday.begin_heading()
    day.set_leg("A", "B", 8h + 44m)
    set_clock("09:15")
    expect day.finish(large, "pickup").json_at("overruns") == "false"
    set_clock(reported)
    expect day.finish(large, "delivery").json_at("overruns") == "{overruns}"

    set_clock("19:00")
    expect day.root.post("/routes/{day.first.route}/close", "").status() == 204
    for client in [day.root, day.first.client] {
      expect client.get("/routes?is_closed=true").json_at("items.0.overruns") == "{overruns}"
    }
  })
}

fn on_the_last_day(body: Str) -> Text { body.replace("2027-03-01", "9999-12-31") }

// The route may end at the very moment that's shown for any later one.
test "a time after the year 9999 is shown as its last moment, and is still late" with scenarios {
  last = "9999-12-31T23:59:59.999Z"
  (closes, ends) = each(("9999-12-31T10:00:00Z", "9999-12-31T18:00:00Z"), (last, last))
  with_server(() => {
    (day, _) = workday.begin_heading()
    _ = day.set_capacity("van", 10)
    shift = json.object()
      .put("vehicle", "van")
      .put("courier", add_user(day.root, "cy", "courier").id)
      .put("start_location", "D")
      .put("starts_at", "9999-12-31T08:00:00Z")
      .put("ends_at", ends)
      .finish()
    route = day.root.post("/routes", shift).text_at("id")
    pickup = on_the_last_day(window("X", "08:00", "09:00"))
    delivery =
      on_the_last_day(window("Y", "08:00", "10:00")).replace("9999-12-31T10:00:00Z", closes)
    job = enter_job(day.root, 1, pickup, delivery)
    expect day.book(job).text_at("id") == route

    day.set_leg("X", "Y", 24h)
    shown = day.root.get("/routes/{route}")
    expect shown.text_at("stops.0.expected.begins_at") == "9999-12-31T08:10:00.000Z"
    expect shown.json_at("stops.1.expected")
      == "\{\"begins_at\":\"{last}\",\"finishes_at\":\"{last}\",\"is_late\":true}"
    expect shown.json_at("overruns") == "true"

    another = enter_job(day.root, 1, pickup, delivery)
    expect day.root.get("/jobs/{another}/proposal?route={route}").text_at("obstacles.0.reason")
      == "route_late"
  })
}
