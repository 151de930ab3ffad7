// Withdraws a rig's standing runs from some time on, in every unsigned build.
part of state

const max_runs_per_recall = 10_000

// A run that a recall withdrew, and the entry that says so.
pub data WithdrawnRun { build: Name, run: RunNumber, entry: EntryNumber }

// The runs that a recall can't withdraw because their builds are signed, by build in BUILDS's
// order.
pub type SignedRuns = Map<Name, List<RunNumber>>

pub data RecallOutcome { withdrawn: List<WithdrawnRun>, signed: SignedRuns }

// What a recall finds, before it changes anything.
data RunsInDoubt { to_withdraw: List<(Name, RunNumber)>, signed: SignedRuns }

// It's a standing run of that rig, from `since` on.
spec fn State.is_in_doubt(self, key: (Name, RunNumber), rig: Str, since: Moment) -> Bool {
  @stands(key) and @runs.row(key) is some(run) and run.rig == rig and run.ended >= since
}

spec fn State.is_recallable(self, key: (Name, RunNumber), rig: Str, since: Moment) -> Bool {
  @is_in_doubt(key, rig, since) and @signatures.row(key.0) is none
}

spec fn is_counted(signed: SignedRuns, key: (Name, RunNumber)) -> Bool {
  signed.get(key.0) is some(runs) and runs.has(key.1)
}

// No run is counted twice, and no build is there without one.
spec fn counts_each_once(signed: SignedRuns) -> Bool {
  every build: Name {
    if signed.get(build) is some(runs) { runs.size > 0 and runs.all_distinct(run => run) }
  }
}

pub fn State.recall(
  edit self,
  rig: Str,
  since: Moment,
  reason: Reason,
  stamp: Stamp,
) -> RecallOutcome fails Rejection {
  // Another rig's run, or one that ended before `since`, counts just as it did.
  claim every key: (Name, RunNumber) {
    if @runs.row(key) is some(run) and (run.rig != rig or run.ended < since) {
      @withdrawals.row(key) == (old @withdrawals).row(key)
    }
  }

  // The reviewer is told of just the runs in doubt that still stand, and those are in signed
  // builds.
  claim if succeeds {
    counts_each_once(result.signed) and every key: (Name, RunNumber) {
      is_counted(result.signed, key) == @is_in_doubt(key, rig, since)
        and not @is_recallable(key, rig, since)
    }
  }

  claim identical(self, State { ..old self, log: @log, withdrawals: @withdrawals })
  claim if fails { identical(self, old self) }

  // It's refused only if its search is. It withdraws, logs and lists just the runs that were found.
  claim if (old self).runs_in_doubt(rig, since) returns in_doubt {
    succeeds
      and result.withdrawn.size == in_doubt.to_withdraw.size
      and @has_recalled(old self, in_doubt.to_withdraw, result.withdrawn, reason, stamp)
  } else {
    fails
  }

  RunsInDoubt { to_withdraw, signed } = @runs_in_doubt(rig, since)
  var withdrawn = List<WithdrawnRun>()
  for done, (build, run) in to_withdraw {
    invariant withdrawn.size == done
      and @has_recalled(old self, to_withdraw, withdrawn, reason, stamp)

    entry = @withdraw(build, run, reason, stamp)
    withdrawn.push(WithdrawnRun { build, run, entry })
  }

  RecallOutcome { withdrawn, signed }
}

// `listed` has the first of these runs, in order. Each was withdrawn by a new entry, and nothing
// else was withdrawn or logged.
spec fn State.has_recalled(
  self,
  earlier: State,
  keys: [(Name, RunNumber)],
  listed: [WithdrawnRun],
  reason: Reason,
  stamp: Stamp,
) -> Bool {
  (every at, each in listed {
    keys.get(at) == (each.build, each.run)
      and @withdrawals.row((each.build, each.run)) == each.entry
      and earlier.log.row((each.build, each.entry)) is none
      and @log.row((each.build, each.entry)) == Entry { action: :withdrew(each.run, reason), stamp }
  })
    and every key: (Name, RunNumber) {
      @withdrawals.row(key) == earlier.withdrawals.row(key)
        or any each in listed { key == (each.build, each.run) }
    }
    and every key: (Name, EntryNumber) {
      @log.row(key) == earlier.log.row(key)
        or any each in listed { key == (each.build, each.entry) }
    }
}

// The clock can be set back, so a build's runs may not be in the order of their times.
fn State.runs_in_doubt(self, rig: Str, since: Moment) -> RunsInDoubt fails Rejection {
  claim if succeeds {
    result.to_withdraw.size <= 10_000
      and is_ascending(result.to_withdraw)
      and every key: (Name, RunNumber) {
        result.to_withdraw.has(key) == @is_recallable(key, rig, since)
      }
  }

  claim if succeeds {
    counts_each_once(result.signed) and every key: (Name, RunNumber) {
      is_counted(result.signed, key) == (@is_in_doubt(key, rig, since) and @is_signed(key.0))
    }
  }

  claim succeeds
    or (fails Rejection { kind: :missing, .. })
    or any keys: List<(Name, RunNumber)> { @are_too_many_to_recall(keys, rig, since) }

  claim (fails Rejection { kind: :missing, .. }) == every key: (Name, RunNumber) {
    if @runs.row(key) is some(run) { run.rig != rig }
  }

  var found = List<(Name, RunNumber)>(), signed: SignedRuns = Map(), is_known = false
  for row in @runs.all() {
    invariant every key: (Name, RunNumber) {
      found.has(key) == (@is_recallable(key, rig, since) and _rest.rows_left().get(key) is none)
    }

    invariant counts_each_once(signed)
    invariant every key: (Name, RunNumber) {
      is_counted(signed, key)
        == (@is_in_doubt(key, rig, since)
          and @is_signed(key.0)
          and _rest.rows_left().get(key) is none)
    }

    invariant is_ascending(found)
    invariant every key in found {
      every later: (Name, RunNumber) {
        if _rest.rows_left().get(later) is not none { key < later }
      }
    }

    invariant is_known == any key: (Name, RunNumber) {
      @runs.row(key) is some(seen) and seen.rig == rig and _rest.rows_left().get(key) is none
    }

    run = row.value()
    if run.rig != rig { continue }
    is_known = true
    if run.ended < since { continue }

    (build, number) = @key_if_standing(row, run) else continue
    if @is_signed(build) {
      signed.get_or_insert(build, []).push(number)
      continue
    }

    found.push((build, number))
    if found.size > max_runs_per_recall {
      prove @are_too_many_to_recall(found, rig, since)
      fail Rejection(:quota, "a recall withdraws at most {max_runs_per_recall} runs")
    }
  }

  if not is_known { fail Rejection(:missing, "no run came from {rig}") }

  RunsInDoubt { to_withdraw: found, signed }
}

spec fn State.are_too_many_to_recall(
  self,
  keys: [(Name, RunNumber)],
  rig: Str,
  since: Moment,
) -> Bool {
  keys.size > 10_000
    and is_ascending(keys)
    and every key in keys { @is_recallable(key, rig, since) }
}

spec fn is_ascending(keys: [(Name, RunNumber)]) -> Bool {
  every j in 0..keys.size {
    every i in 0..j { keys[i] < keys[j] }
  }
}
