test "each passing run that reports an evaluation is remembered" {
  var state = State {}
  state.add_decision("v1", "d", Decision.parse("a"))
  var run = OpenRun.begin(state, "v1", "t", "bench")
  run.report(state, "d", "T", "T")
  for verdict in [Verdict.failed, :passed, :passed, :failed, :passed] {
    _ = state.save_run(run, verdict, Moment.epoch())
  }

  expect state.evidence.all().values() == [2]
  expect state.repeats.all().map(row => row.key().3) == [3, 5]
}

test "a full build refuses a new decision, but not a repeat or another build's" {
  set_time_limit(120s)
  var state = State {}
  uploaded = Decision.parse("a")
  for number in 0..100_000 { state.add_decision("v1", "d{number}", uploaded) }

  expect state.add_decision("v1", "extra", uploaded) fails Rejection { reason: :quota, .. }
  state.add_decision("v1", "d0", uploaded)
  state.add_decision("v2", "extra", uploaded)
  expect state.builds(none, 1) == ["v1"]
  expect state.builds("v1", 1) == ["v2"]
}

// Pairs that were shown by earlier versions depend on this order.
test "evaluations from one run are in the order of their rows" (reported: List<Evaluation>) {
  var state = State {}
  for each in reported { state.evidence.put(("v1", "d", each), 1) }
  expect state.evaluations("v1", "d") == state.evidence.all().map(row => row.key().2)
}
