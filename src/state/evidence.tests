// Pairs that were shown by earlier versions depend on this order.
test "evaluations from one run are in the order of their rows" (reported: List<Evaluation>) {
  var state = State {}
  for each in reported { state.evidence.put(("v1", "d", each), 1) }
  expect state.evaluations("v1", "d") == state.evidence.all().map(row => row.key().2)
}
