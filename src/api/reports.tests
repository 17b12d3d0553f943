import server/scenarios { stored_rows, wait }
import /src/scenes {
  add_driver, book_all_day_job, enter_all_day_job, report, signed_in, supply_street, with_server,
}

test "a courier reports their stops in order, and nobody else can" with scenarios {
  with_server(() => {
    root = signed_in("root")
    supply_street(root)
    cat = add_driver(root, "cat", 10)
    job = book_all_day_job(root, "2", "8")
    cy = add_driver(root, "cy", 10)
    expect report(cy.client, cat.route, job, "pickup").status() == 404
    expect report(root, cat.route, job, "pickup").status() == 403
    expect report(cat.client, cat.route, job, "delivery").text_at("error") == "out_of_order"

    wait(5m)
    reported = report(cat.client, cat.route, job, "pickup")
    expect reported.text_at("stops.0.status") == "finished"
    expect reported.text_at("stops.1.status") == "heading"
    expect reported.is_time_near("stops.1.expected.begins_at", 6m)

    // A repeat doesn't start the drive again.
    wait(1m)
    expect report(cat.client, cat.route, job, "pickup").body == reported.body

    // The new job is on the way to location 8, but Cat is already heading there.
    _ = root.post("/routes/{cy.route}/close", "")
    later = book_all_day_job(root, "3", "4")
    expect root.get("/routes/{cat.route}").text_at("stops.2.job") == later
  })
}

test "a repeated report stores nothing, even with a new idempotency key" with scenarios {
  with_server(() => {
    root = signed_in("root")
    supply_street(root)
    cat = add_driver(root, "cat", 10)
    job = book_all_day_job(root, "2", "8")
    reported = report(cat.client, cat.route, job, "pickup")
    row_count = stored_rows().size
    for key in ["a", "b", "b"] {
      keyed = cat.client.with_header("idempotency-key", key)
      expect report(keyed, cat.route, job, "pickup").body == reported.body
    }

    expect stored_rows().size == row_count
  })
}

test "a report is refused before the route starts, or for a stop that isn't on it" with scenarios {
  with_server(() => {
    root = signed_in("root")
    supply_street(root)
    cat = add_driver(root, "cat", 10, starts: "10:00")
    (booked, waiting) = (book_all_day_job(root, "2", "8"), enter_all_day_job(root, "2", "8"))
    expect report(cat.client, cat.route, booked, "pickup").text_at("error") == "not_started"

    wait(1h)
    expect report(cat.client, cat.route, waiting, "pickup").text_at("error") == "unknown_stop"
    expect report(cat.client, cat.route, booked, "pickup").status() == 200
  })
}
