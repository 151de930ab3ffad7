// These tests break each rule in `State.rules`, which the commands never do.

const was_true = Evaluation { evaluated: 1, were_true: 1, outcome: true }
const was_false = Evaluation { evaluated: 1, were_true: 0, outcome: false }
const stamp = Stamp { reviewer: "astrid", at: Moment.epoch() }

// Returns whether the rules allow this edit, after v1's first run has passed and its second failed,
// and v3 has been signed.
fn is_allowed(make_edit: fn(edit State)) -> Bool {
  var before = State {}
  for build in ["v1", "v2", "v3"] { before.add_decision(build, "d", Decision.parse("a")) }
  var run = OpenRun.begin(before, "v1", "t", "bench")
  run.report(before, "d", "T", "T")
  for verdict in Verdict.all { _ = before.save_run(run, verdict, Moment.epoch()) }
  _ = before.justify(before.check_uncovered("v3", "d", "a"), "why", stamp)
  _ = before.sign(before.check_gap_free("v3"), 0, stamp)
  is_allowed_after(before, make_edit)
}

fn is_allowed_after(before: State, make_edit: fn(edit State)) -> Bool {
  var after = copy before, tx = saved_state.fake_tx("", Moment.epoch())
  make_edit(edit after)
  saved_state.run_rules(before, after, edit tx)
  tx.broken_rule is none
}

fn run_with(verdict: Verdict) -> Run {
  Run { test: "t", rig: "bench", verdict, ended: Moment.epoch(), accepted: 1, rejected: 0 }
}

// Adds v1's third run, and a piece of evidence that cites it.
fn State.add_third_run(edit self, verdict: Verdict, key: (Name, Name, Evaluation)) {
  @runs.put(("v1", 3), run_with(verdict))
  @evidence.put(key, 3)
}

// Adds v1's third run, and a repeat.
fn State.add_repeat(edit self, verdict: Verdict, key: (Name, Name, Evaluation, RunNumber)) {
  @runs.put(("v1", 3), run_with(verdict))
  @repeats.put(key, Repeat {})
}

test "a repeat has to be of evidence, and come from a new run that passed" {
  expect is_allowed(state => state.add_repeat(:passed, ("v1", "d", was_true, 3)))
  expect not is_allowed(state => state.add_repeat(:failed, ("v1", "d", was_true, 3)))
  expect not is_allowed(state => state.add_repeat(:passed, ("v1", "d", was_true, 1)))
  expect not is_allowed(state => state.add_repeat(:passed, ("v1", "d", was_false, 3)))
}

test "evidence can't come from a failed run, an earlier run, or another build's" {
  expect is_allowed(state => state.add_third_run(:passed, ("v1", "d", was_false)))
  expect not is_allowed(state => state.add_third_run(:failed, ("v1", "d", was_false)))
  expect not is_allowed(state => state.add_third_run(:passed, ("v2", "d", was_false)))
  expect not is_allowed(state => state.evidence.put(("v1", "d", was_false), 1))
  expect not is_allowed(state => state.evidence.put(("v1", "d", was_false), 2))
  expect not is_allowed(state => state.evidence.put(("v2", "d", was_false), 1))
}

test "evidence can't contradict its expression, or be for a decision that its build lacks" {
  contradiction = Evaluation { ..was_false, outcome: true }
  expect not is_allowed(state => state.add_third_run(:passed, ("v1", "d", contradiction)))
  expect not is_allowed(state => {
    state.decisions.put(("v2", "other"), "a")
    state.add_third_run(:passed, ("v1", "other", was_false))
  })
}

test "nothing that's saved can be changed or removed" {
  expect not is_allowed(state => state.decisions.put(("v1", "d"), "!a"))
  expect not is_allowed(state => state.runs.remove(("v1", 2)))
  expect not is_allowed(state => state.evidence.remove(("v1", "d", was_true)))
  expect not is_allowed(state => state.log.remove(("v3", 1)))
  expect not is_allowed(state => state.signatures.remove("v3"))
}

test "a run can't be withdrawn, a condition justified or a build signed without a log entry" {
  expect is_allowed(state => _ = state.withdraw("v1", 1, "why", stamp))
  expect not is_allowed(state => state.withdrawals.put(("v1", 1), 1))
  expect not is_allowed(state => state.justifications.put(("v1", "d", 0), 1))
  expect not is_allowed(state => {
    number = state.add_entry("v2", :signed, stamp)
    state.signatures.put("v1", number)
  })
}

test "a justification is only removed along with a retraction's entry, and never put back" {
  var justified = State {}
  for build in ["v1", "v2"] { justified.add_decision(build, "d", Decision.parse("a")) }
  first = justified.justify(justified.check_uncovered("v1", "d", "a"), "why", stamp)
  for (build, action, is_fair) in [
    ("v1", Action.retracted("d", "a", "why"), true),
    ("v2", Action.retracted("d", "a", "why"), false),
    ("v1", Action.retracted("e", "a", "why"), false),
    ("v1", Action.justified("d", "a", "why"), false),
  ] {
    expect is_allowed_after(justified, state => {
      state.justifications.remove(("v1", "d", 0))
      _ = state.add_entry(build, action, stamp)
    }) == is_fair
  }

  expect not is_allowed_after(justified, state => state.justifications.remove(("v1", "d", 0)))

  var retracted = copy justified
  _ = retracted.retract("v1", "d", "a", "why", stamp)
  expect not is_allowed_after(retracted, state => state.justifications.put(("v1", "d", 0), first))
}

test "nothing can be added to a signed build" {
  (build, is_open) = each(("v2", true), ("v3", false))
  expect is_allowed(state => state.decisions.put((build, "e"), "a")) == is_open
  expect is_allowed(state => state.runs.put((build, 1), run_with(:failed))) == is_open
  expect is_allowed(state => {
    number = state.add_entry(build, :justified("d", "a", "again"), stamp)
    state.justifications.put((build, "d", 0), number)
  }) == is_open
}
