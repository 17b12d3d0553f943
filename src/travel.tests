test "a leg goes one way, and staying put is free" {
  var travel = Travel {}
  travel.set_leg("a", "b", Leg { seconds: 60, cost: 5 })
  expect travel.leg("a", "b") == Leg { seconds: 60, cost: 5 }
  expect travel.leg("b", "a") is none
  expect travel.leg("b", "b") == Leg { seconds: 0, cost: 0 }
}
