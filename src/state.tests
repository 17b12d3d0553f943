// These tests break each rule on purpose. The handlers never do, so nothing else would notice if a
// rule were weakened.

import ./samples

// Returns the name of the rule that refuses this edit, if one does.
fn broken_rule(before: State, role: Role, make_edit: fn(edit State)) -> Text? {
  var after = copy before, tx = saved_state.fake_tx("cat", Moment.epoch(), role.rank)
  make_edit(edit after)
  saved_state.run_rules(before, after, edit tx)
  tx.broken_rule.map(broken => "{broken.text()}")
}

test "only a manager sets up vehicles" {
  van = Vehicle { capacity: 5 }
  expect broken_rule(State {}, :manager, state => state.vehicles.put("van", van)) is none
  expect broken_rule(State {}, :dispatcher, state => state.vehicles.put("van", van))
    == "only a manager sets up vehicles"
}

test "only a manager supplies legs" {
  leg = travel.Leg { seconds: 1, cost: 1 }
  expect broken_rule(State {}, :manager, state => state.travel.set_leg("a", "b", leg)) is none
  expect broken_rule(State {}, :dispatcher, state => state.travel.set_leg("a", "b", leg))
    == "only a manager supplies legs"
}

test "only a dispatcher changes jobs" {
  order = Order { job: samples.job_between("1", "2") }
  expect broken_rule(State {}, :dispatcher, state => state.orders.put("j", order)) is none
  expect broken_rule(State {}, :courier, state => state.orders.put("j", order))
    == "only a dispatcher changes jobs"
}

// Cat's route "r", which is under way with the vehicle "van".
fn state_with_route() -> State {
  var state = State { travel: samples.street() }
  state.vehicles.put("van", Vehicle { capacity: 5 })
  state.routes.put("r", Private("cat", samples.empty_route(5)))
  state
}

test "only a dispatcher, or its courier, changes a route" {
  closed = {
    var route = samples.empty_route(5)
    route.close()
    route
  }

  expect broken_rule(
    state_with_route(),
    :courier,
    state => state.routes.put("s", Private("cat", closed)),
  ) == "only a dispatcher, or its courier, changes a route"
  expect broken_rule(
    state_with_route(),
    :dispatcher,
    state => state.routes.put("s", Private("cat", closed)),
  ) is none
}

test "a route is never removed" {
  expect broken_rule(state_with_route(), :admin, state => state.routes.remove("r"))
    == "a route is never removed"
}

test "a route has its vehicle's capacity" {
  rule = "a route has its vehicle's capacity"
  (smaller, larger) = (Vehicle { capacity: 4 }, Private("cat", samples.empty_route(6)))
  expect broken_rule(state_with_route(), :admin, state => state.vehicles.put("van", smaller))
    == rule
  expect broken_rule(state_with_route(), :admin, state => state.routes.put("r", larger)) == rule
}
