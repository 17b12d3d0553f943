import server/scenarios
import /src/scenes { add_user, job_body, signed_in, window, with_server }

test "a dispatcher enters, lists and deletes a job" with scenarios {
  with_server(() => {
    dan = add_user(signed_in("root"), "dan", "dispatcher").client
    entered = dan.post("/jobs", job_body(3, window("a", "09:00", "10:00", 60), window("b")))
    id = entered.text_at("id")
    expect entered.status() == 201 and entered.json_at("route") == "null"
    expect entered.text_at("pickup.closes") == "2027-03-01T10:00:00.000Z"
    expect dan.get("/jobs/{id}").body == entered.body
    expect dan.get("/jobs?is_confirmed=false").json_at("items.0") == entered.body
    expect dan.get("/jobs?is_confirmed=true").int_at("items.size") == 0

    expect dan.delete("/jobs/{id}").status() == 204
    expect dan.get("/jobs/{id}").status() == 404
    expect dan.get("/jobs").int_at("items.size") == 0
  })
}

test "a job that makes no sense is refused" with scenarios {
  with_server(() => {
    root = signed_in("root")
    for body in [
      job_body(0, window("a"), window("b")),
      job_body(1, window(""), window("b")),
      job_body(1, window("a", "11:00", "10:00"), window("b")),
      job_body(1, window("a", service: -1), window("b")),
      job_body(1, window("a", "11:00", "12:00"), window("b", "09:00", "10:00")),
      job_body(1, window("a"), window("b")).replace("2027", "1969"),
    ] {
      expect root.post("/jobs", body).status() == 400
    }
  })
}
