import server/scenarios
import /src/scenes {
  add_driver, add_user, book_all_day_job, conflict, hand_over, report, signed_in, supply_street,
  with_server,
}
import /src/workday

test "a route that's handed over belongs to its new courier alone" with scenarios {
  with_server(() => {
    root = signed_in("root")
    supply_street(root)
    (cat, cy) = (add_driver(root, "cat", 10), add_user(root, "cy", "courier"))
    job = book_all_day_job(root, "2", "8")
    retrying = cat.client.with_header("idempotency-key", "k")
    expect report(retrying, cat.route, job, "pickup").status() == 200

    expect hand_over(cat.client, cat.route, cy.id).status() == 403
    expect hand_over(root, cat.route, cy.id).status() == 200
    expect cat.client.get("/routes/{cat.route}").status() == 404
    expect not report(retrying, cat.route, job, "pickup").contains(job)
    expect report(cat.client, cat.route, job, "delivery").status() == 404
    expect report(cy.client, cat.route, job, "delivery").status() == 200

    expect root.post("/routes/{cat.route}/close", "").status() == 204
    expect hand_over(root, cat.route, cy.id).text_at("error") == "closed"
  })
}

test "a handover that's refused, or names the route's own courier, changes nothing" with scenarios {
  with_server(() => {
    (day, _) = workday.begin_heading()
    (dee, cy) = (add_user(day.root, "dee", "dispatcher"), add_user(day.root, "cy", "courier"))
    expect day.root.post("/users/{cy.id}/disable", "").status() == 204
    (route, before) = (day.first.route, day.route(day.first).body)

    expect conflict(hand_over(day.dispatcher, route, day.second.id)) == "courier_busy"
    for user in [dee, cy] {
      refused = hand_over(day.dispatcher, route, user.id)
      expect refused.status() == 400 and refused.text_at("error") == "unknown_courier"
    }

    for step in ["enable", "disable"] {
      expect day.root.post("/users/{day.first.id}/{step}", "").status() == 204
      same = hand_over(day.dispatcher, route, day.first.id)
      expect same.status() == 200 and same.body == before
    }

    expect day.route(day.first).body == before
  })
}
