// When a courier sets off, on the whole server. Every leg takes 10 minutes and costs 100, and the
// one route runs from D, 08:00 to 18:00.
import json
import time
import server/scenarios { Reply, TestClient, move_clock }
import ./scenes {
  add_user, job_body, leg_body, legs_body, proposal_for, signed_in, today, window, with_server,
}

// The job `later` goes from A to B at 15:00, and is confirmed. `sooner` goes from X to Y at 09:00,
// and isn't.
data Day { root: TestClient, courier: TestClient, route: Text, later: Text, sooner: Text }

fn set_clock(clock: Str) {
  move_clock((time.parse(today(clock)) else panic("it's a time")) - Clock.now())
}

fn book_ahead(confirmed_at: Str = "09:00") -> Day {
  root = signed_in("root")
  var legs = List<Text>()
  for from in "DABXY".chars {
    for to in "DABXY".chars {
      if from != to { legs.push(leg_body("{from}", "{to}", 600, 100)) }
    }
  }

  expect root.post("/legs", legs_body(legs)).status() == 204
  cat = add_user(root, "cat", "courier")
  _ = root.put("/vehicles/van", `{"capacity":10}`)
  shift = json.object()
    .put("vehicle", "van")
    .put("courier", cat.id)
    .put("start_location", "D")
    .put("starts_at", today("08:00"))
    .put("ends_at", today("18:00"))
    .finish()
  route = root.post("/routes", shift).text_at("id")
  later = enter(root, 4, window("A", "15:00", "16:00"), window("B", "15:00", "17:00"))
  sooner = enter(root, 4, window("X", "09:00", "10:00"), window("Y", "09:00", "11:00"))

  set_clock(confirmed_at)
  day = Day { root, courier: cat.client, route, later, sooner }
  expect day.confirm(later).status() == 200
  day
}

fn enter(dispatcher: TestClient, load: Int, pickup: Str, delivery: Str) -> Text {
  dispatcher.post("/jobs", job_body(load, pickup, delivery)).text_at("id")
}

fn Day.confirm(self, job: Str) -> Reply {
  @root.post("/jobs/{job}/confirm", proposal_for(@root, job))
}

// The proposal's two indexes and its added cost, or else why there's none.
fn Day.offer(self, job: Str) -> Text {
  reply = @root.get("/jobs/{job}/proposal")
  if reply.json_at("proposal") == "null" { return reply.text_at("obstacles.0.reason") }
  (pickup, delivery) =
    (reply.int_at("proposal.pickup_index"), reply.int_at("proposal.delivery_index"))
  "{pickup} and {delivery}, adding {reply.int_at("proposal.added_cost")}"
}

test "a job goes ahead of a stop that its courier needn't leave for yet" with scenarios {
  with_server(() => {
    day = book_ahead()
    expect day.offer(day.sooner) == "0 and 1, adding 200"
  })
}
