// Each build's log of what its reviewers did, and the changes that add to it.
part of state

pub const max_reason_size = 500
const max_runs_per_recall = 10_000

pub type Reason = Text where 1 <= it.size <= max_reason_size

// Each build's log entries are numbered from 1.
pub type EntryNumber = Int

pub type Action =
  | withdrew(run: RunNumber, reason: Reason)
  | justified(decision: Name, condition: Text, reason: Reason)
  | signed

// Which reviewer made an entry, and when.
pub data Stamp { reviewer: Text, at: Moment }

pub data Entry { action: Action, stamp: Stamp }

pub fn State.entries_after(
  self,
  build: Name,
  after: EntryNumber,
  limit: Size,
) -> List<(EntryNumber, Entry)> {
  @log.all().under(build).after((build, after)).limit(limit).map(row => (row.key().1, row.value()))
}

fn State.add_entry(edit self, build: Name, action: Action, stamp: Stamp) -> EntryNumber {
  number = @log.count_under(build) + 1
  @log.insert((build, number), Entry { action, stamp })
  number
}

// The build's log has gained just this entry, at its end, and no other build has changed at all.
spec fn State.has_logged(
  self,
  earlier: State,
  build: Name,
  number: EntryNumber,
  entry: Entry,
) -> Bool {
  number == earlier.log.count_in(:under(build)) + 1
    and @log.row((build, number)) == entry
    and @log.differs_only_at(earlier.log, (build, number))
    and every other: Name { other == build or @agrees_on(other, earlier) }
}

// ## Withdrawing

pub fn State.is_withdrawn(self, build: Name, run: RunNumber) -> Bool {
  @withdrawals.has((build, run))
}

pub fn State.withdraw(
  edit self,
  build: Name,
  run: RunNumber,
  reason: Reason,
  stamp: Stamp,
) -> EntryNumber fails Rejection {
  claim succeeds
    == (not (old self).is_signed(build)
      and (old @runs).row((build, run))?.verdict == :passed
      and not (old self).is_withdrawn(build, run))
  claim if succeeds {
    @has_logged(old self, build, result, Entry { action: :withdrew(run, reason), stamp })
  }

  // The run no longer stands by any report, and every other run still stands by all of its own.
  claim if succeeds {
    every key: EvidenceKey {
      every reporter: RunNumber {
        @stands_by(key, reporter)
          == ((old self).stands_by(key, reporter) and (key.0, reporter) != (build, run))
      }
    }
  }

  @check_unsigned(build)
  saved = @runs.get((build, run)) else fail Rejection(:missing, "{build} has no run {run}")
  if saved.verdict is :failed { fail Rejection(:conflict, "run {run} failed") }
  if @is_withdrawn(build, run) { fail Rejection(:conflict, "run {run} is already withdrawn") }

  number = @add_entry(build, :withdrew(run, reason), stamp)
  @withdrawals.insert((build, run), number)
  number
}

// ## Recalling

// A run that a recall withdrew, and the entry that says so.
pub data Recalled { build: Name, run: RunNumber, entry: EntryNumber }

pub fn State.recall(
  edit self,
  rig: Str,
  since: Moment,
  reason: Reason,
  stamp: Stamp,
) -> List<Recalled> fails Rejection {
  var recalled = List<Recalled>()
  for (build, run) in @runs_to_recall(rig, since) {
    entry = @withdraw(build, run, reason, stamp)
    recalled.push(Recalled { build, run, entry })
  }

  recalled
}

// The clock can be set back, so a build's runs may not be in the order of their times.
fn State.runs_to_recall(self, rig: Str, since: Moment) -> List<(Name, RunNumber)> fails Rejection {
  var found = List<(Name, RunNumber)>(), is_known = false
  for row in @runs.all() {
    run = row.value()
    if run.rig != rig { continue }
    is_known = true
    if run.verdict is :failed or run.ended < since { continue }

    (build, number) = row.key()
    if @is_withdrawn(build, number) or @is_signed(build) { continue }
    if found.size == max_runs_per_recall {
      fail Rejection(:quota, "a recall withdraws at most {max_runs_per_recall} runs")
    }

    found.push((build, number))
  }

  if not is_known { fail Rejection(:missing, "no run came from {rig}") }

  found
}

// ## Justifying

// Two reports that runs stand by make a pair for the condition.
pub spec fn State.is_covered(self, build: Name, name: Name, condition: Condition) -> Bool {
  any a: Evaluation {
    any b: Evaluation {
      @has_evidence(build, Report { decision: name, evaluation: a })
        and @has_evidence(build, Report { decision: name, evaluation: b })
        and supports(a, b, condition)
    }
  }
}

// A condition that had no pair when its decision had this many reports.
pub type Uncovered { build: Name, name: Name, condition: Condition, label: Text, reports: Int }

// The search can take seconds, so it's done before the change, where it holds up no rig.
pub fn State.check_uncovered(self, build: Name, name: Name, label: Str) -> Uncovered
    fails Rejection {
  claim if succeeds {
    (result.build, result.name) == (build, name)
      and @uploaded(build, name) is some(decision)
      and decision.conditions.get(result.condition) == result.label
      and result.label == label
      and not @is_covered(build, name, result.condition)
  }

  @check_unsigned(build)
  condition = @decision(build, name).conditions.find_where(known => known == label)
    else fail Rejection(:missing, "{name} has no condition {label}")
  if find_pairs(@evaluations(build, name))[condition] is not none {
    fail Rejection(:conflict, "{label} is covered")
  }

  Uncovered { build, name, condition, label, reports: @report_count(build, name) }
}

fn State.report_count(self, build: Name, name: Name) -> Int {
  @evidence.count_under((build, name)) + @repeats.count_under((build, name))
}

pub fn State.justify(edit self, checked: Uncovered, reason: Reason, stamp: Stamp) -> EntryNumber
    fails Rejection {
  claim if succeeds {
    action = Action.justified(checked.name, checked.label, reason)
    @has_logged(old self, checked.build, result, Entry { action, stamp })
      and @justifications.row((checked.build, checked.name, checked.condition)) == result
      and @justifications.differs_only_at(
        old @justifications,
        (checked.build, checked.name, checked.condition),
      )
  }

  Uncovered { build, name, condition, label, reports } = checked
  @check_unsigned(build)

  // Only a new report can have covered it since. Even a repeat can, if it follows a withdrawal.
  if @report_count(build, name) != reports { _ = @check_uncovered(build, name, label) }

  number = @add_entry(build, :justified(name, label, reason), stamp)
  @justifications.put((build, name, condition), number)
  number
}

// Returns the conditions that have a justification, whether or not they've been covered since.
pub fn State.justified(self, build: Name, name: Name) -> List<Condition> {
  claim every condition: Condition {
    result.has(condition) == (@justifications.row((build, name, condition)) is not none)
  }

  @justifications.keys_in(:under((build, name))).map(key => key.2)
}

// Returns who last justified a condition, and why.
pub fn State.justification(self, build: Name, name: Name, condition: Condition) -> (Text, Reason)? {
  number = try @justifications.get((build, name, condition))
  some(Entry { action: :justified(_, _, reason), stamp }) =
    @log.get((build, number)) else panic("a justification is saved along with its entry")
  (stamp.reviewer, reason)
}

// ## Signing

pub fn State.is_signed(self, build: Name) -> Bool { @signatures.has(build) }

pub fn State.check_unsigned(self, build: Name) fails Rejection {
  if @is_signed(build) { fail Rejection(:signed, "{build} has been signed") }
}

pub spec fn State.is_gap(self, build: Name, name: Name, condition: Condition) -> Bool {
  @uploaded(build, name) is some(decision)
    and condition < decision.conditions.size
    and not @is_covered(build, name, condition)
    and @justifications.row((build, name, condition)) is none
}

pub spec fn State.has_no_gaps_in(self, build: Name, name: Name) -> Bool {
  every condition: Condition { not @is_gap(build, name, condition) }
}

spec fn State.has_no_gaps(self, build: Name) -> Bool {
  every name: Name { @has_no_gaps_in(build, name) }
}

// A build that had no gaps in the State that was searched.
pub type GapFree { build: Name, revision: Int, searched: ProofOnly<State> }
  claim @searched.has_no_gaps(@build) and @revision == @searched.change_count(@build)

// This searches the whole build, so it too is done before the change.
pub fn State.check_gap_free(self, build: Name) -> GapFree fails Rejection {
  claim succeeds
    == (not @is_signed(build) and @decisions.count_in(:under(build)) > 0 and @has_no_gaps(build))
  claim if succeeds { result.build == build and identical(result.searched, self) }

  @check_unsigned(build)
  @check_build(build)
  names = @decision_names(build)
  var gaps = 0
  for done, name in names {
    invariant gaps >= 0 and (gaps == 0) == every i in 0..done { @has_no_gaps_in(build, names[i]) }

    gaps += @tally(build, name).gaps()
  }

  if gaps != 0 { fail Rejection(:gaps, "{gaps}") }

  GapFree { build, revision: @revision(build), searched: proof_only(self) }
}

// Every change to a build adds one of these rows.
fn State.revision(self, build: Name) -> Int {
  @decisions.count_under(build) + @runs.count_under(build) + @log.count_under(build)
}

pub fn State.sign(edit self, checked: GapFree, stamp: Stamp) -> EntryNumber fails Rejection {
  claim if succeeds {
    @is_signed(checked.build)
      and @has_logged(old self, checked.build, result, Entry { action: :signed, stamp })
  }

  // Whatever was saved during the search, a build has no gaps when it's signed.
  claim if succeeds and (old self).follows(checked.searched) { @has_no_gaps(checked.build) }

  GapFree { build, revision, .. } = checked
  @check_unsigned(build)
  if @revision(build) != revision {
    fail Rejection(:conflict, "{build} changed while it was being checked")
  }

  number = @add_entry(build, :signed, stamp)
  @signatures.insert(build, number)
  number
}
