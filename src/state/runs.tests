test "each passing run that reports an evaluation is remembered" {
  var state = State {}
  state.add_decision("v1", "d", Decision.parse("a"))
  var run = OpenRun.begin(state, "v1", "t", "bench")
  run.report(state, "d", "T", "T")
  for verdict in [Verdict.failed, :passed, :passed, :failed, :passed] {
    _ = state.save_run(run, verdict, Moment.epoch())
  }

  expect state.evidence.all().values() == [2]
  expect state.repeats.all().map(row => row.key().3) == [3, 5]
}
