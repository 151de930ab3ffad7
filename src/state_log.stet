// Each build's log of what its reviewers did, and the changes that add to it.
part of state

pub const max_reason_chars = 500
const max_runs_per_recall = 10_000

pub type Reason = Text where 1 <= it.char_count() <= max_reason_chars

// Each build's log entries are numbered from 1.
pub type EntryNumber = Int

pub type Action =
  | withdrew(run: RunNumber, reason: Reason)
  | justified(decision: Name, condition: Text, reason: Reason)
  | signed
  | retracted(decision: Name, condition: Text, reason: Reason)

// Which reviewer made an entry, and when.
pub data Stamp { reviewer: Text, at: Moment }

pub data Entry { action: Action, stamp: Stamp }

pub fn State.entries_after(
  self,
  build: Name,
  after: EntryNumber,
  limit: Size,
) -> List<(EntryNumber, Entry)> {
  @log.all().under(build).after((build, after)).limit(limit).map(row => (row.key().1, row.value()))
}

fn State.add_entry(edit self, build: Name, action: Action, stamp: Stamp) -> EntryNumber {
  number = @log.count_under(build) + 1
  @log.insert((build, number), Entry { action, stamp })
  number
}

// The build's log has gained just this entry, at its end, and no other build has changed at all.
spec fn State.has_logged(
  self,
  earlier: State,
  build: Name,
  number: EntryNumber,
  entry: Entry,
) -> Bool {
  number == earlier.log.count_in(:under(build)) + 1
    and @log.row((build, number)) == entry
    and @log.differs_only_at(earlier.log, (build, number))
    and every other: Name { other == build or @agrees_on(other, earlier) }
}

// ## Withdrawing

pub fn State.is_withdrawn(self, build: Name, run: RunNumber) -> Bool {
  @withdrawals.has((build, run))
}

pub fn State.withdraw(
  edit self,
  build: Name,
  run: RunNumber,
  reason: Reason,
  stamp: Stamp,
) -> EntryNumber fails Rejection {
  claim succeeds
    == (not (old self).is_signed(build)
      and (old @runs).row((build, run))?.verdict == :passed
      and not (old self).is_withdrawn(build, run))
  claim if succeeds {
    @has_logged(old self, build, result, Entry { action: :withdrew(run, reason), stamp })
  }

  // The run no longer stands by any report, and every other run still stands by all of its own.
  claim if succeeds {
    every key: EvidenceKey {
      every reporter: RunNumber {
        @stands_by(key, reporter)
          == ((old self).stands_by(key, reporter) and (key.0, reporter) != (build, run))
      }
    }
  }

  @check_unsigned(build)
  saved = @runs.get((build, run)) else fail Rejection(:missing, "{build} has no run {run}")
  if saved.verdict is :failed { fail Rejection(:conflict, "run {run} failed") }
  if @is_withdrawn(build, run) { fail Rejection(:conflict, "run {run} is already withdrawn") }

  number = @add_entry(build, :withdrew(run, reason), stamp)
  @withdrawals.insert((build, run), number)
  number
}

// ## Recalling

// A run that a recall withdrew, and the entry that says so.
pub data Recalled { build: Name, run: RunNumber, entry: EntryNumber }

// The runs that a recall can't withdraw because their builds are signed, by build in BUILDS's
// order.
pub type SignedRuns = Map<Name, List<RunNumber>>

pub data Recall { withdrawn: List<Recalled>, signed: SignedRuns }

// It's a standing run of that rig, from `since` on.
spec fn State.is_in_doubt(self, key: (Name, RunNumber), rig: Str, since: Moment) -> Bool {
  @runs.row(key) is some(run)
    and run.rig == rig
    and run.ended >= since
    and run.verdict is :passed
    and @withdrawals.row(key) is none
}

spec fn State.is_recallable(self, key: (Name, RunNumber), rig: Str, since: Moment) -> Bool {
  @is_in_doubt(key, rig, since) and @signatures.row(key.0) is none
}

spec fn is_counted(signed: SignedRuns, key: (Name, RunNumber)) -> Bool {
  signed.get(key.0) is some(runs) and runs.has(key.1)
}

// No run is counted twice, and no build is there without one.
spec fn counts_each_once(signed: SignedRuns) -> Bool {
  every build: Name {
    if signed.get(build) is some(runs) { runs.size > 0 and runs.all_distinct(run => run) }
  }
}

pub fn State.recall(edit self, rig: Str, since: Moment, reason: Reason, stamp: Stamp) -> Recall
    fails Rejection {
  // Another rig's run, or one that ended before `since`, counts just as it did.
  claim every key: (Name, RunNumber) {
    if @runs.row(key) is some(run) and (run.rig != rig or run.ended < since) {
      @withdrawals.row(key) == (old @withdrawals).row(key)
    }
  }

  // The reviewer is told of just the runs in doubt that still stand, and those are in signed
  // builds.
  claim if succeeds {
    counts_each_once(result.signed) and every key: (Name, RunNumber) {
      is_counted(result.signed, key) == @is_in_doubt(key, rig, since)
        and not @is_recallable(key, rig, since)
    }
  }

  claim identical(self, State { ..old self, log: @log, withdrawals: @withdrawals })
  claim if fails { identical(self, old self) }

  // It's refused only if its search is. It withdraws, logs and lists just the runs that were found.
  claim if (old self).runs_to_recall(rig, since) returns (keys, _) {
    succeeds
      and result.withdrawn.size == keys.size
      and @has_recalled(old self, keys, result.withdrawn, reason, stamp)
  } else {
    fails
  }

  (found, signed) = @runs_to_recall(rig, since)
  var recalled = List<Recalled>()
  for done, (build, run) in found {
    invariant recalled.size == done and @has_recalled(old self, found, recalled, reason, stamp)

    entry = @withdraw(build, run, reason, stamp)
    recalled.push(Recalled { build, run, entry })
  }

  Recall { withdrawn: recalled, signed }
}

// `listed` has the first of these runs, in order. Each was withdrawn by a new entry, and nothing
// else was withdrawn or logged.
spec fn State.has_recalled(
  self,
  earlier: State,
  keys: [(Name, RunNumber)],
  listed: [Recalled],
  reason: Reason,
  stamp: Stamp,
) -> Bool {
  (every at, each in listed {
    keys.get(at) == (each.build, each.run)
      and @withdrawals.row((each.build, each.run)) == each.entry
      and earlier.log.row((each.build, each.entry)) is none
      and @log.row((each.build, each.entry)) == Entry { action: :withdrew(each.run, reason), stamp }
  })
    and every key: (Name, RunNumber) {
      @withdrawals.row(key) == earlier.withdrawals.row(key)
        or any each in listed { key == (each.build, each.run) }
    }
    and every key: (Name, EntryNumber) {
      @log.row(key) == earlier.log.row(key)
        or any each in listed { key == (each.build, each.entry) }
    }
}

// The clock can be set back, so a build's runs may not be in the order of their times.
fn State.runs_to_recall(self, rig: Str, since: Moment) -> (List<(Name, RunNumber)>, SignedRuns)
    fails Rejection {
  claim if succeeds {
    result.0.size <= 10_000
      and is_ascending(result.0)
      and every key: (Name, RunNumber) { result.0.has(key) == @is_recallable(key, rig, since) }
  }

  claim if succeeds {
    counts_each_once(result.1) and every key: (Name, RunNumber) {
      is_counted(result.1, key) == (@is_in_doubt(key, rig, since) and @is_signed(key.0))
    }
  }

  claim succeeds
    or (fails Rejection { reason: :missing, .. })
    or any keys: List<(Name, RunNumber)> { @are_too_many_to_recall(keys, rig, since) }

  claim (fails Rejection { reason: :missing, .. }) == every key: (Name, RunNumber) {
    if @runs.row(key) is some(run) { run.rig != rig }
  }

  var found = List<(Name, RunNumber)>(), signed: SignedRuns = Map(), is_known = false
  for row in @runs.all() {
    invariant every key: (Name, RunNumber) {
      found.has(key) == (@is_recallable(key, rig, since) and _rest.rows_left().get(key) is none)
    }

    invariant counts_each_once(signed)
    invariant every key: (Name, RunNumber) {
      is_counted(signed, key)
        == (@is_in_doubt(key, rig, since)
          and @is_signed(key.0)
          and _rest.rows_left().get(key) is none)
    }

    invariant is_ascending(found)
    invariant every key in found {
      every later: (Name, RunNumber) {
        if _rest.rows_left().get(later) is not none { key < later }
      }
    }

    invariant is_known == any key: (Name, RunNumber) {
      @runs.row(key) is some(seen) and seen.rig == rig and _rest.rows_left().get(key) is none
    }

    run = row.value()
    if run.rig != rig { continue }
    is_known = true
    if run.verdict is :failed or run.ended < since { continue }

    (build, number) = row.key()
    if @is_withdrawn(build, number) { continue }
    if @is_signed(build) {
      signed.get_or_insert(build, []).push(number)
      continue
    }

    found.push((build, number))
    if found.size > max_runs_per_recall {
      prove @are_too_many_to_recall(found, rig, since)
      fail Rejection(:quota, "a recall withdraws at most {max_runs_per_recall} runs")
    }
  }

  if not is_known { fail Rejection(:missing, "no run came from {rig}") }

  (found, signed)
}

spec fn State.are_too_many_to_recall(
  self,
  keys: [(Name, RunNumber)],
  rig: Str,
  since: Moment,
) -> Bool {
  keys.size > 10_000
    and is_ascending(keys)
    and every key in keys { @is_recallable(key, rig, since) }
}

spec fn is_ascending(keys: [(Name, RunNumber)]) -> Bool {
  every j in 0..keys.size {
    every i in 0..j { keys[i] < keys[j] }
  }
}

// ## Justifying

// Two reports that runs stand by make a pair for the condition.
pub spec fn State.is_covered(self, build: Name, name: Name, condition: Condition) -> Bool {
  any a: Evaluation {
    any b: Evaluation {
      @has_evidence(build, Report { decision: name, evaluation: a })
        and @has_evidence(build, Report { decision: name, evaluation: b })
        and supports(a, b, condition)
    }
  }
}

// A condition that had no pair when its decision had this many reports.
pub type Uncovered { build: Name, name: Name, condition: Condition, label: Text, reports: Int }

// The search can take seconds, so it's done before the change, where it holds up no rig.
pub fn State.check_uncovered(self, build: Name, name: Name, label: Str) -> Uncovered
    fails Rejection {
  claim if succeeds {
    (result.build, result.name) == (build, name)
      and @uploaded(build, name) is some(decision)
      and decision.conditions.get(result.condition) == result.label
      and result.label == label
      and not @is_covered(build, name, result.condition)
  }

  @check_unsigned(build)
  condition = @find_condition(build, name, label)
  if find_pairs(@evaluations(build, name))[condition] is not none {
    fail Rejection(:conflict, "{label} is covered")
  }

  Uncovered { build, name, condition, label, reports: @report_count(build, name) }
}

fn State.find_condition(self, build: Name, name: Name, label: Str) -> Condition fails Rejection {
  claim succeeds == (@uploaded(build, name) is some(decision) and decision.conditions.has(label))
  claim if succeeds {
    @uploaded(build, name) is some(decision) and decision.conditions.get(result) == label
  }

  @decision(build, name).conditions.find_where(known => known == label)
    else fail Rejection(:missing, "{name} has no condition {label}")
}

fn State.report_count(self, build: Name, name: Name) -> Int {
  @evidence.count_under((build, name)) + @repeats.count_under((build, name))
}

pub fn State.justify(edit self, checked: Uncovered, reason: Reason, stamp: Stamp) -> EntryNumber
    fails Rejection {
  claim if succeeds {
    action = Action.justified(checked.name, checked.label, reason)
    @has_logged(old self, checked.build, result, Entry { action, stamp })
      and @justifications.row((checked.build, checked.name, checked.condition)) == result
      and @justifications.differs_only_at(
        old @justifications,
        (checked.build, checked.name, checked.condition),
      )
  }

  Uncovered { build, name, condition, label, reports } = checked
  @check_unsigned(build)

  // Only a new report can have covered it since. Even a repeat can, if it follows a withdrawal.
  if @report_count(build, name) != reports { _ = @check_uncovered(build, name, label) }

  number = @add_entry(build, :justified(name, label, reason), stamp)
  @justifications.put((build, name, condition), number)
  number
}

// It doesn't matter whether the condition is covered, so this needs no search.
pub fn State.retract(
  edit self,
  build: Name,
  name: Name,
  label: Str,
  reason: Reason,
  stamp: Stamp,
) -> EntryNumber fails Rejection {
  // It's accepted exactly if that condition of an unsigned build has a justification, which is then
  // the only one to go.
  claim if not (old self).is_signed(build)
      and (old self).find_condition(build, name, label) returns condition
      and (old @justifications).row((build, name, condition)) is not none {
    succeeds
      and @justifications.row((build, name, condition)) is none
      and @justifications.differs_only_at(old @justifications, (build, name, condition))
      and @has_logged(old self, build, result, Entry {
        action: :retracted(name, label, reason),
        stamp,
      })
  } else {
    fails and identical(self, old self)
  }

  claim identical(self, State { ..old self, log: @log, justifications: @justifications })

  @check_unsigned(build)
  key = (build, name, @find_condition(build, name, label))
  if not @justifications.has(key) { fail Rejection(:conflict, "{label} has no justification") }

  @justifications.remove(key)
  @add_entry(build, :retracted(name, label, reason), stamp)
}

// Returns the conditions that have a justification, whether or not they've been covered since.
pub fn State.justified(self, build: Name, name: Name) -> List<Condition> {
  claim every condition: Condition {
    result.has(condition) == (@justifications.row((build, name, condition)) is not none)
  }

  @justifications.keys_in(:under((build, name))).map(key => key.2)
}

// Returns who last justified a condition, and why.
pub fn State.justification(self, build: Name, name: Name, condition: Condition) -> (Text, Reason)? {
  number = try @justifications.get((build, name, condition))
  some(Entry { action: :justified(_, _, reason), stamp }) =
    @log.get((build, number)) else panic("a justification is saved along with its entry")
  (stamp.reviewer, reason)
}

// ## Signing

pub fn State.is_signed(self, build: Name) -> Bool { @signatures.has(build) }

pub fn State.check_unsigned(self, build: Name) fails Rejection {
  if @is_signed(build) { fail Rejection(:signed, "{build} has been signed") }
}

pub spec fn State.is_gap(self, build: Name, name: Name, condition: Condition) -> Bool {
  @uploaded(build, name) is some(decision)
    and condition < decision.conditions.size
    and not @is_covered(build, name, condition)
    and @justifications.row((build, name, condition)) is none
}

pub spec fn State.has_no_gaps_in(self, build: Name, name: Name) -> Bool {
  every condition: Condition { not @is_gap(build, name, condition) }
}

spec fn State.has_no_gaps(self, build: Name) -> Bool {
  every name: Name { @has_no_gaps_in(build, name) }
}

// A build that had no gaps in the State that was searched.
pub type GapFree { build: Name, revision: Int, searched: ProofOnly<State> }
  claim @searched.has_no_gaps(@build) and @revision == @searched.change_count(@build)

// This searches the whole build, so it too is done before the change.
pub fn State.check_gap_free(self, build: Name) -> GapFree fails Rejection {
  claim succeeds
    == (not @is_signed(build) and @decisions.count_in(:under(build)) > 0 and @has_no_gaps(build))
  claim if succeeds { result.build == build and identical(result.searched, self) }

  @check_unsigned(build)
  @check_build(build)
  names = @decision_names(build)
  var gaps = 0
  for done, name in names {
    invariant gaps >= 0 and (gaps == 0) == every i in 0..done { @has_no_gaps_in(build, names[i]) }

    gaps += @tally(build, name).gaps()
  }

  if gaps != 0 { fail Rejection(:gaps, "{gaps}") }

  GapFree { build, revision: @revision(build), searched: proof_only(self) }
}

// Every change to a build adds one of these rows.
fn State.revision(self, build: Name) -> Int {
  @decisions.count_under(build) + @runs.count_under(build) + @log.count_under(build)
}

// A run's `rejected=` if it stands, and otherwise 0.
spec fn State.rejected_if_standing(self, key: (Name, RunNumber)) -> Int {
  run = @runs.row(key) else return 0
  if run.verdict is :passed and @withdrawals.row(key) is none { run.rejected } else { 0 }
}

spec fn State.rejected_in(self, keys: [(Name, RunNumber)]) -> Int {
  keys.sum(key => @rejected_if_standing(key))
}

// How many reports were rejected in the build's standing runs.
fn State.rejected_reports(self, build: Name) -> Int {
  spec keys = @runs.keys_in(:under(build))
  claim result == @rejected_in(keys)

  var total = 0
  spec var done = 0
  for row in @runs.all().under(build) {
    invariant 0 <= done <= keys.size and total == @rejected_in(keys[..done])
    invariant every at, key in keys { (_rest.rows_left().get(key) is none) == (at < done) }

    prove is_ascending(keys)
    prove keys.has(row.key())
    prove done < keys.size and row.key() == keys[done]
    spec done += 1
    run = row.value()
    if run.verdict is :passed and not @is_withdrawn(build, row.key().1) { total += run.rejected }
  }

  total
}

// `accepted` is how many rejected reports the signer knows of.
pub fn State.sign(edit self, checked: GapFree, accepted: Size, stamp: Stamp) -> EntryNumber
    fails Rejection {
  claim if succeeds {
    @is_signed(checked.build)
      and @has_logged(old self, checked.build, result, Entry { action: :signed, stamp })
  }

  // Whatever was saved during the search, a build has no gaps when it's signed.
  claim if succeeds and (old self).follows(checked.searched) { @has_no_gaps(checked.build) }

  // Its standing runs then have just as many rejected reports as the signer accepted.
  spec is_accepted = (old self).rejected_in((old @runs).keys_in(:under(checked.build))) == accepted
  claim if succeeds { is_accepted }
  claim identical(self, State { ..old self, log: @log, signatures: @signatures })
  claim if fails { identical(self, old self) }

  // Nothing else stops a build that's still as it was when it was checked.
  claim if not (old self).is_signed(checked.build)
      and (old self).change_count(checked.build) == checked.revision {
    succeeds == is_accepted
  }

  GapFree { build, revision, .. } = checked
  @check_unsigned(build)
  if @revision(build) != revision {
    fail Rejection(:conflict, "{build} changed while it was being checked")
  }

  rejected = @rejected_reports(build)
  if rejected != accepted { fail Rejection(:rejected, "{rejected}") }

  number = @add_entry(build, :signed, stamp)
  @signatures.insert(build, number)
  number
}
