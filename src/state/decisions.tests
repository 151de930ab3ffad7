test "a full build refuses a new decision, but not a repeat or another build's" {
  set_time_limit(120s)
  var state = State {}
  uploaded = Decision.parse("a")
  for number in 0..100_000 { state.add_decision("v1", "d{number}", uploaded) }

  expect state.add_decision("v1", "extra", uploaded) fails Rejection { kind: :quota, .. }
  state.add_decision("v1", "d0", uploaded)
  state.add_decision("v2", "extra", uploaded)
  expect state.builds(none, 1) == ["v1"]
  expect state.builds("v1", 1) == ["v2"]
}
