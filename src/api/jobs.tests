import server/scenarios
import /src/scenes {
  add_user, bad_field, enter_all_day_job, job_body, signed_in, today, window, with_server,
}

test "a dispatcher enters, lists and deletes a job" with scenarios {
  with_server(() => {
    dan = add_user(signed_in("root"), "dan", "dispatcher").client
    entered = dan.post("/jobs", job_body(3, window("a", "09:00", "10:00", 60), window("b")))
    id = entered.text_at("id")
    expect entered.status() == 201 and entered.json_at("route") == "null"
    expect entered.text_at("pickup.closes") == "2027-03-01T10:00:00.000Z"
    expect dan.get("/jobs/{id}").body == entered.body
    expect dan.get("/jobs?is_confirmed=false").json_at("items.0") == entered.body
    expect dan.get("/jobs?is_confirmed=true").int_at("items.size") == 0

    expect dan.delete("/jobs/{id}").status() == 204
    expect dan.get("/jobs/{id}").status() == 404
    expect dan.get("/jobs").int_at("items.size") == 0
  })
}

test "a job that makes no sense is refused" with scenarios {
  with_server(() => {
    root = signed_in("root")
    for body in [
      job_body(0, window("a"), window("b")),
      job_body(1, window(""), window("b")),
      job_body(1, window("a", "11:00", "10:00"), window("b")),
      job_body(1, window("a", service: -1), window("b")),
      job_body(1, window("a", "11:00", "12:00"), window("b", "09:00", "10:00")),
      job_body(1, window("a"), window("b")).replace("2027", "1969"),
    ] {
      expect root.post("/jobs", body).status() == 400
    }
  })
}

test "a time that a caller sent is shown in UTC, and isn't capped" with scenarios {
  with_server(() => {
    pickup = window("a", "10:00").replace(today("10:00"), "2027-03-01T11:00:00+01:00")
    delivery = window("b").replace(today("17:00"), "9999-12-31T23:59:59.9995Z")
    entered = signed_in("root").post("/jobs", job_body(1, pickup, delivery))
    expect entered.text_at("pickup.opens") == "2027-03-01T10:00:00.000Z"
    expect entered.text_at("delivery.closes") == "9999-12-31T23:59:59.999500Z"
  })
}

test "a delivery's window may close just as the pickup's opens, and no sooner" with scenarios {
  with_server(() => {
    root = signed_in("root")
    (pickup, delivery) = (window("a", "10:00"), window("b", "09:00", "10:00"))
    expect root.post("/jobs", job_body(1, pickup, delivery)).status() == 201

    refused = root.post("/jobs", job_body(1, pickup, delivery.replace("10:00:00", "09:59:59")))
    expect refused.status() == 400 and refused.text_at("error") == "delivery_before_pickup"
  })
}

test "a load is at most a billion" with scenarios {
  with_server(() => {
    root = signed_in("root")
    expect root.post("/jobs", job_body(1_000_000_000, window("a"), window("b"))).status() == 201
    expect bad_field(root.post("/jobs", job_body(1_000_000_001, window("a"), window("b"))))
      == "load"
  })
}

test "jobs are listed in order, and a page's cursor outlasts its last job" with scenarios {
  with_server(() => {
    root = signed_in("root")
    ids = List.filled_by(3, _ => enter_all_day_job(root, "a", "b"))
    page = root.get("/jobs?limit=2")
    expect page.int_at("items.size") == 2
    expect page.text_at("items.0.id") == ids[0] and page.text_at("items.1.id") == ids[1]

    expect root.delete("/jobs/{ids[1]}").status() == 204
    rest = root.get("/jobs?limit=2&cursor={page.text_at("next")}")
    expect rest.int_at("items.size") == 1 and rest.text_at("items.0.id") == ids[2]
    expect rest.json_at("next") == "null"
  })
}

test "a page's limit is from 1 to 1,000" with scenarios {
  with_server(() => {
    root = signed_in("root")
    for limit in [1, 1_000] { expect root.get("/jobs?limit={limit}").status() == 200 }
    for limit in [0, 1_001] { expect bad_field(root.get("/jobs?limit={limit}")) == "limit" }
  })
}
