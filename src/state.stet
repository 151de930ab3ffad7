// The stored data.
part state/log, state/withdrawing, state/recalling, state/justifying, state/signing
part state/rules, state/invariants, state/lemmas

import server/saved_state
import server/store
import ./decision { Decision }
import ./evaluation { Condition, Conditions, Evaluation }
import ./findings { covers, Tally }
import ./pairs { find_pairs, is_right, Pair, supports }
import ./open_run { OpenRun, Report }
import ./rejection { Rejection }

pub const max_name_size = 128
const max_decisions_per_build = 100_000

// The name of a build, a decision or a test.
pub type Name = Text where 1 <= it.size <= max_name_size

// Each build's runs are numbered from 1, in the order in which they ended.
pub type RunNumber = Int

pub type Verdict = passed | failed

pub data Run {
  test: Name,
  rig: Text,
  verdict: Verdict,
  ended: Moment,
  accepted: Int,  // how many reports
  rejected: Int,
}

pub type EvidenceKey = (Name, Name, Evaluation)

type RepeatKey = (Name, Name, Evaluation, RunNumber)

data Repeat {}  // Its key says everything.

pub type State {
  // Each decision's source, by build and name. A parsed tree can be too deep for the store.
  decisions: store.Table<(Name, Name), Text> = store.Table(),
  runs: store.Table<(Name, RunNumber), Run> = store.Table(),
  // The first passing run that reported each evaluation, by build and decision.
  evidence: store.Table<(Name, Name, Evaluation), RunNumber> = store.Table(),
  // Each later passing run that reported it. These are kept apart so that reruns don't slow a
  // query. Runs that were saved before this table existed aren't in it.
  repeats: store.Table<(Name, Name, Evaluation, RunNumber), Repeat> = store.Table(),
  log: store.Table<(Name, EntryNumber), Entry> = store.Table(),
  // The entry that withdrew a run. That run's reports are kept, and are passed over when read.
  withdrawals: store.Table<(Name, RunNumber), EntryNumber> = store.Table(),
  // The latest entry that justified a condition, by build and decision. Retracting removes the row.
  justifications: store.Table<(Name, Name, Condition), EntryNumber> = store.Table(),
  // The entry that signed a build.
  signatures: store.Table<Name, EntryNumber> = store.Table(),
}

pub State is store.Tables

pub const database = saved_state.Database<State>.new()

// ## Decisions

// A build exists once it has a decision.
pub fn State.check_build(self, build: Name) fails Rejection {
  if @decisions.count_under(build) == 0 { fail Rejection(:missing, "there's no build {build}") }
}

// Returns the builds' names in order, beginning after the given one.
pub fn State.builds(self, after: Name?, limit: Size) -> List<Name> {
  var found = List<Name>()
  while found.size < limit {
    [(build, _)] = @decisions.all().after(found.last() else after).limit(1).keys() else break
    found.push(build)
  }

  found
}

pub fn State.decision_names(self, build: Name) -> List<Name> {
  claim every name: Name {
    result.has(name) == (@decisions.row((build, name)) is not none)
  }

  @decisions.keys_in(:under(build)).map(key => key.1)
}

// What the saved text of a decision parses to.
pub spec fn State.uploaded(self, build: Name, name: Name) -> Decision? {
  source = try @decisions.row((build, name))
  if Decision.parse(source) returns parsed { parsed } else { none }
}

// Some inputs make this build's decision give the report.
pub spec fn State.could_produce(self, build: Name, report: Report) -> Bool {
  @uploaded(build, report.decision) is some(decision)
    and any inputs: Conditions { decision.expression.produces(inputs, report.evaluation) }
}

pub fn State.decision(self, build: Name, name: Name) -> Decision fails Rejection {
  claim if succeeds {
    @uploaded(build, name) == some(result)
  } else {
    @uploaded(build, name) is none and fails Rejection { reason: :missing, .. }
  }

  source =
    @decisions.get((build, name)) else fail Rejection(:missing, "{build} has no decision {name}")
  parse_saved(source)
}

// Uploading the same decision again does nothing, so an upload that was cut off can be repeated.
pub fn State.add_decision(edit self, build: Name, name: Name, uploaded: Decision) fails Rejection {
  // An upload is never confirmed while rigs would be checked against some other expression.
  claim if succeeds {
    @decisions.row((build, name)) == uploaded.source
      or (@uploaded(build, name) is some(kept)
        and kept.conditions == uploaded.conditions
        and kept.expression == uploaded.expression)
  }

  @check_unsigned(build)
  if @decisions.get((build, name)) is some(source) {
    saved = parse_saved(source)
    if saved.conditions == uploaded.conditions and saved.expression == uploaded.expression {
      return
    }

    fail Rejection(:conflict, "{name} is already {saved.source}")
  }

  if @decisions.count_under(build) >= max_decisions_per_build {
    fail Rejection(:quota, "a build has at most {max_decisions_per_build} decisions")
  }

  @decisions.insert((build, name), uploaded.source)
}

fn parse_saved(source: Str) -> Decision {
  Decision.parse(source) catch _ { panic("a decision is parsed before it's saved") }
}

// ## Runs

pub fn State.runs_after(
  self,
  build: Name,
  after: RunNumber,
  limit: Size,
) -> List<(RunNumber, Run)> {
  @runs.all().under(build).after((build, after)).limit(limit).map(row => (row.key().1, row.value()))
}

pub fn State.save_run(edit self, run: OpenRun, verdict: Verdict, ended: Moment) -> RunNumber
    fails Rejection {
  // Only a signature turns a run away, or a suggestion in it would be lost.
  claim if (old self).is_signed(run.build) {
    fails Rejection { reason: :signed, .. } and identical(self, old self)
  } else {
    succeeds
  }

  claim if verdict is :failed {
    identical(@evidence, old @evidence) and identical(@repeats, old @repeats)
  }

  // A run that passed stands by all of its reports, in its own build, and nothing else changes.
  claim if succeeds and verdict is :passed and (old self).is_valid() {
    every key: EvidenceKey {
      every reporter: RunNumber {
        @stands_by(key, reporter)
          == ((old self).stands_by(key, reporter) or (reporter == result and is_in(run, key)))
      }
    }
  }

  // It's saved under a new number, which its new evidence cites, and all else is left alone.
  claim identical(self, State { ..old self, runs: @runs, evidence: @evidence, repeats: @repeats })
  claim if succeeds {
    result == (old self).run_count(run.build) + 1
      and (old @runs).row((run.build, result)) is none
      and @runs.row((run.build, result)) is some(row)
      and row.verdict == verdict
      and row.test == run.test
      and row.rejected == run.rejected
      and @runs.differs_only_at(old @runs, (run.build, result))
      and @run_count(run.build) == result
      and every build: Name { @run_count(build) >= (old self).run_count(build) }
      and @adds_evidence_to(old self, run.build, result)
  }

  @check_unsigned(run.build)
  number = @runs.count_under(run.build) + 1
  @runs.insert((run.build, number), Run {
    test: run.test,
    rig: run.rig,
    verdict,
    ended,
    accepted: run.accepted,
    rejected: run.rejected,
  })

  if verdict is :failed { return number }

  for report in run.reports {
    invariant @adds_evidence_to(old self, run.build, number)
    invariant every each: EvidenceKey {
      repeat = (each.0, each.1, each.2, number)
      if is_in(run, each) and not _rest.has(Report { decision: each.1, evaluation: each.2 }) {
        @has_reported(each, number)
      } else {
        @evidence.row(each) == (old @evidence).row(each)
          and @repeats.row(repeat) == (old @repeats).row(repeat)
      }
    }

    key = (run.build, report.decision, report.evaluation)
    if @evidence.has(key) {
      @repeats.insert((run.build, report.decision, report.evaluation, number), Repeat {})
    } else {
      @evidence.insert(key, number)
    }
  }

  number
}

spec fn is_in(run: OpenRun, key: EvidenceKey) -> Bool {
  key.0 == run.build and run.reports.has(Report { decision: key.1, evaluation: key.2 })
}

// The evidence and its repeats are `earlier`'s, apart from new rows that cite this run.
spec fn State.adds_evidence_to(self, earlier: State, build: Name, number: RunNumber) -> Bool {
  (every key: EvidenceKey {
    @evidence.row(key) == earlier.evidence.row(key)
      or (earlier.evidence.row(key) is none and key.0 == build and @evidence.row(key) == number)
  })
    and every key: RepeatKey {
      @repeats.row(key) == earlier.repeats.row(key)
        or (earlier.repeats.row(key) is none
          and key.0 == build
          and key.3 == number
          and earlier.evidence.row((key.0, key.1, key.2)) is not none)
    }
}

// ## Evidence

// The run passed, and is on record as having reported the evaluation.
pub spec fn State.has_reported(self, key: EvidenceKey, run: RunNumber) -> Bool {
  @evidence.row(key) is some(first)
    and (run == first or @repeats.row((key.0, key.1, key.2, run)) is not none)
}

// The run reported the evaluation, and still stands.
pub spec fn State.stands_by(self, key: EvidenceKey, run: RunNumber) -> Bool {
  @has_reported(key, run) and @withdrawals.row((key.0, run)) is none
}

// It's the earliest standing run that reported the evaluation.
pub spec fn State.cites(self, key: EvidenceKey, run: RunNumber) -> Bool {
  @stands_by(key, run) and every other: RunNumber {
    if @stands_by(key, other) { run <= other }
  }
}

pub spec fn State.has_evidence(self, build: Name, report: Report) -> Bool {
  any run: RunNumber { @stands_by((build, report.decision, report.evaluation), run) }
}

// Returns the run to cite for a row of `evidence`, unless all that reported it are withdrawn.
fn State.standing_run(self, key: EvidenceKey, first: RunNumber) -> RunNumber? {
  proved require @evidence.row(key) == first
  claim match result {
    some(run) => @stands_by(key, run) and if @is_valid() { @cites(key, run) }
    none => every run: RunNumber { not @stands_by(key, run) }
  }

  if not @is_withdrawn(key.0, first) { return first }

  for row in @repeats.all().under(key) {
    run = row.key().3
    if not @is_withdrawn(key.0, run) { return run }
  }

  none
}

// Returns a decision's evidence, oldest first.
pub fn State.evaluations(self, build: Name, name: Name) -> List<Evaluation> {
  claim every each: Evaluation {
    result.has(each) == @has_evidence(build, Report { decision: name, evaluation: each })
  }

  claim if @is_valid() {
    @is_oldest_first(build, name, result) and every each in result {
      any run: RunNumber { @cites((build, name, each), run) }
    }
  }

  var cited = List<(RunNumber, Evaluation)>()
  for row in @evidence.all().under((build, name)) {
    invariant every (run, each) in cited {
      @stands_by((build, name, each), run)
        and _rest.rows_left().get((build, name, each)) is none
        and if @is_valid() { @cites((build, name, each), run) }
    }

    invariant cited.all_distinct(((_, each)) => each)
    invariant every each: Evaluation {
      if @has_evidence(build, Report { decision: name, evaluation: each })
          and _rest.rows_left().get((build, name, each)) is none {
        any found in cited { found.1 == each }
      }
    }

    key = row.key()
    prove key == (build, name, key.2)
    if @standing_run(key, row.value()) is some(run) { cited.push((run, key.2)) }
  }

  oldest_first = cited.sorted()
  prove every (run, each) in oldest_first {
    @stands_by((build, name, each), run) and if @is_valid() { @cites((build, name, each), run) }
  }

  prove if @is_valid() {
    every j in 0..oldest_first.size {
      every i in 0..j { @is_older(build, name, oldest_first[i].1, oldest_first[j].1) }
    }
  }

  oldest_first.map(((_, reported)) => reported)
}

pub spec fn State.is_oldest_first(self, build: Name, name: Name, listed: [Evaluation]) -> Bool {
  every j in 0..listed.size {
    every i in 0..j { @is_older(build, name, listed[i], listed[j]) }
  }
}

// Those that came with the same run are in their own order.
pub spec fn State.is_older(self, build: Name, name: Name, a: Evaluation, b: Evaluation) -> Bool {
  any first: RunNumber {
    any second: RunNumber {
      @cites((build, name, a), first)
        and @cites((build, name, b), second)
        and (first < second or (first == second and a < b))
    }
  }
}

pub fn State.tally(self, build: Name, name: Name) -> Tally fails Rejection {
  claim succeeds == (@uploaded(build, name) is not none)
  claim if succeeds {
    result.gaps() >= 0 and (result.gaps() == 0) == @has_no_gaps_in(build, name)
  }

  decision = @decision(build, name)
  evidence = @evaluations(build, name)
  prove every condition: Condition {
    covers(evidence, condition) == @is_covered(build, name, condition)
  }

  Tally.of(decision, evidence, @justified(build, name))
}

pub fn State.first_run_with(
  self,
  build: Name,
  name: Name,
  reported: Evaluation,
) -> (RunNumber, Run)? {
  claim if result is some((first, run)) {
    @stands_by((build, name, reported), first)
      and @runs.row((build, first)) == run
      and if @is_valid() { @cites((build, name, reported), first) }
  }

  key = (build, name, reported)
  number = try @standing_run(key, try @evidence.get(key))
  (number, @runs.get((build, number)) else panic("evidence is saved along with its run"))
}
