// These tests break each rule on purpose. The handlers never do, so nothing else would notice if a
// rule were weakened.

import ./samples

// Returns the name of the rule that refuses this edit, if one does.
fn broken_rule(before: State, role: Role, make_edit: fn(edit State)) -> Text? {
  var after = copy before, tx = saved_state.fake_tx("cat", Moment.epoch(), role.rank)
  make_edit(edit after)
  saved_state.run_rules(before, after, edit tx)
  tx.broken_rule.map(broken => "{broken.text()}")
}

test "only a manager sets up vehicles" {
  van = Vehicle { capacity: 5 }
  expect broken_rule(State {}, :manager, state => state.vehicles.put("van", van)) is none
  expect broken_rule(State {}, :dispatcher, state => state.vehicles.put("van", van))
    == "only a manager sets up vehicles"
}

test "only a manager supplies legs" {
  leg = travel.Leg { seconds: 1, cost: 1 }
  expect broken_rule(State {}, :manager, state => state.travel.set_leg("a", "b", leg)) is none
  expect broken_rule(State {}, :dispatcher, state => state.travel.set_leg("a", "b", leg))
    == "only a manager supplies legs"
}

test "only a dispatcher changes jobs" {
  order = Order { job: samples.job_between("1", "2") }
  expect broken_rule(State {}, :dispatcher, state => state.orders.put("j", order)) is none
  expect broken_rule(State {}, :courier, state => state.orders.put("j", order))
    == "only a dispatcher changes jobs"
}
