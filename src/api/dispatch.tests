import json
import tasks
import server/scenarios { Reply, TestClient, kill, start, wait }
import /src/scenes {
  add_driver, add_user, book_all_day_job, enter_all_day_job, hand_over, job_body, proposal_for,
  route_body, signed_in, supply_street, user_body, window, with_server,
}

fn proposed_route(dispatcher: TestClient, job: Str) -> Text {
  dispatcher.get("/jobs/{job}/proposal").text_at("proposal.route")
}

test "a job goes where it adds the least cost, on any route or on a chosen one" with scenarios {
  with_server(() => {
    root = signed_in("root")
    supply_street(root)
    cat = add_driver(root, "cat", 10, starts: "10:00")
    _ = book_all_day_job(root, "2", "8", 6)
    cy = add_driver(root, "cy", 10)

    job = enter_all_day_job(root, "3", "5", 4)
    offer = proposal_for(root, job)
    expect offer
      == "\{\"route\":\"{cat.route}\",\"pickup_index\":1,\"delivery_index\":2,\"added_cost\":0}"
    expect root.get("/jobs/{job}/proposal?route={cy.route}").int_at("proposal.added_cost") == 5

    confirmed = root.post("/jobs/{job}/confirm", offer)
    expect confirmed.text_at("stops.1.job") == job and confirmed.text_at("stops.1.location") == "3"
    expect confirmed.int_at("stops.1.load_after") == 10
    expect confirmed.text_at("stops.2.expected.begins_at") == "2027-03-01T10:05:00.000Z"
    expect cat.client.get("/routes/{cat.route}").body == confirmed.body
    expect root.get("/jobs/{job}").text_at("route") == cat.route

    expect root.post("/jobs/{job}/confirm", offer).text_at("error") == "already_confirmed"
    expect root.delete("/jobs/{job}").text_at("error") == "already_confirmed"
    expect root.put("/vehicles/cat", `{"capacity":9}`).text_at("error") == "overloaded"
    expect root.post("/routes/{cat.route}/close", "").text_at("error") == "unfinished_stops"
  })
}

test "a tie goes to the route that was opened first, whatever has happened since" with scenarios {
  with_server(() => {
    root = signed_in("root")
    supply_street(root)
    spare = add_user(root, "spare", "courier")

    // Neither the names nor the start times are in the order that the routes are opened in.
    first = add_driver(root, "mo", 10, starts: "11:00")
    second = add_driver(root, "zed", 10, starts: "10:00")
    kill()
    start([])
    third = add_driver(root, "abe", 10)
    job = enter_all_day_job(root, "2", "8")
    expect proposed_route(root, job) == first.route

    // These save the first route again.
    expect hand_over(root, first.route, spare.id).status() == 200
    expect root.put("/vehicles/mo", `{"capacity":9}`).status() == 200
    expect proposed_route(root, job) == first.route

    expect root.post("/users/{spare.id}/disable", "").status() == 204
    expect proposed_route(root, job) == second.route
    expect root.post("/routes/{second.route}/close", "").status() == 204
    expect proposed_route(root, job) == third.route
    expect root.post("/users/{spare.id}/enable", "").status() == 204
    expect proposed_route(root, job) == first.route
  })
}

test "500 routes can be open, and a proposal reaches the last of them" with scenarios {
  set_time_limit(5m)
  with_server(() => {
    root = signed_in("root")
    supply_street(root)
    var replies = List<Reply>()
    for n in 0..=500 {
      courier = root.post("/users", user_body("cat{n}", "courier")).text_at("id")
      capacity = if n == 499 { 2 } else { 1 }
      _ = root.put("/vehicles/{n}", json.object().put("capacity", capacity).finish())
      replies.push(root.post("/routes", route_body("{n}", courier)))
    }

    expect replies[500].text_at("error") == "too_many_routes"
    expect proposed_route(root, enter_all_day_job(root, "2", "8", 1)) == replies[0].text_at("id")
    expect proposed_route(root, enter_all_day_job(root, "2", "8", 2)) == replies[499].text_at("id")
    expect root.get("/jobs/{enter_all_day_job(root, "2", "8", 3)}/proposal")
        .int_at("obstacles.size")
      == 500
  })
}

test "two dispatchers can't both take the same spare room" with scenarios {
  with_server(() => {
    root = signed_in("root")
    supply_street(root)
    cat = add_driver(root, "cat", 10)
    _ = book_all_day_job(root, "1", "9", 4)
    clients = [
      add_user(root, "dan", "dispatcher").client,
      add_user(root, "di", "dispatcher").client,
    ]
    jobs = [enter_all_day_job(root, "2", "8", 6), enter_all_day_job(root, "2", "8", 6)]
    offers = jobs.map(job => proposal_for(root, job))
    statuses = simulate(only: [], () => {
      tasks.map_index(2, i => clients[i].post("/jobs/{jobs[i]}/confirm", offers[i]).status())
    })

    expect statuses.sorted() == [200, 409]
    expect root.get("/routes/{cat.route}").int_at("stops.size") == 4
  })
}

test "two dispatchers can't put one job on two routes" with scenarios {
  with_server(() => {
    root = signed_in("root")
    supply_street(root)
    routes = [add_driver(root, "cat", 10).route, add_driver(root, "cy", 10).route]
    job = enter_all_day_job(root, "2", "8")
    offers = routes.map(id => root.get("/jobs/{job}/proposal?route={id}").json_at("proposal"))
    statuses = simulate(only: [], () => {
      tasks.map_index(2, i => root.post("/jobs/{job}/confirm", offers[i]).status())
    })

    expect statuses.sorted() == [200, 409]
    expect routes.sum(id => root.get("/routes/{id}").int_at("stops.size")) == 2
  })
}

test "a proposal goes stale when time runs out, a road slows or the courier is disabled"
    with scenarios {
  with_server(() => {
    root = signed_in("root")
    supply_street(root)
    cat = add_driver(root, "cat", 10)
    job = root.post("/jobs", job_body(1, window("5", "09:00", "09:10"), window("6"))).text_at("id")
    offer = proposal_for(root, job)
    var expected = "stale_proposal"
    match each(0..3) {
      0 => wait(6m)
      1 => _ = root.post("/legs", scenes.legs_body([scenes.leg_body("0", "5", 601, 5)]))
      else => {
        _ = root.post("/users/{cat.id}/disable", "")
        expected = "no_courier"
      }
    }

    expect root.post("/jobs/{job}/confirm", offer).text_at("error") == expected
    expect proposal_for(root, job) == "null"
  })
}

test "a job that fits nowhere gets a reason for each route" with scenarios {
  with_server(() => {
    root = signed_in("root")
    supply_street(root)
    job = enter_all_day_job(root, "2", "island", 5)
    expect root.get("/jobs/{job}/proposal").body == `{"proposal":null,"obstacles":[]}`

    (small, large) = (add_driver(root, "cat", 4), add_driver(root, "cy", 10))
    reply = root.get("/jobs/{job}/proposal")
    expect reply.text_at("obstacles.0.route") == small.route
    expect reply.text_at("obstacles.0.reason") == "vehicle_too_small"
    expect reply.text_at("obstacles.1.route") == large.route
    expect reply.json_at("obstacles.1.missing_leg") == `{"from":"2","to":"island"}`
  })
}
