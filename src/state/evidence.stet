// What a build's standing runs have reported, and which run to cite for each evaluation.
part of state

// The run passed, and is on record as having reported the evaluation.
pub spec fn State.has_reported(self, key: EvidenceKey, run: RunNumber) -> Bool {
  @evidence.row(key) is some(first)
    and (run == first or @repeats.row((key.0, key.1, key.2, run)) is not none)
}

// The run reported the evaluation, and still stands.
pub spec fn State.stands_by(self, key: EvidenceKey, run: RunNumber) -> Bool {
  @has_reported(key, run) and @withdrawals.row((key.0, run)) is none
}

// It's the earliest standing run that reported the evaluation.
pub spec fn State.cites(self, key: EvidenceKey, run: RunNumber) -> Bool {
  @stands_by(key, run) and every other: RunNumber {
    if @stands_by(key, other) { run <= other }
  }
}

pub spec fn State.has_evidence(self, build: Name, report: Report) -> Bool {
  any run: RunNumber { @stands_by((build, report.decision, report.evaluation), run) }
}

// Two reports that runs stand by make a pair for the condition.
pub spec fn State.is_covered(self, build: Name, name: Name, condition: Condition) -> Bool {
  any a: Evaluation {
    any b: Evaluation {
      @has_evidence(build, Report { decision: name, evaluation: a })
        and @has_evidence(build, Report { decision: name, evaluation: b })
        and supports(a, b, condition)
    }
  }
}

// Returns the run to cite for a row of `evidence`, unless all that reported it are withdrawn.
fn State.run_to_cite(self, key: EvidenceKey, first: RunNumber) -> RunNumber? {
  proved require @evidence.row(key) == first
  claim match result {
    some(run) => @stands_by(key, run) and if @is_valid() { @cites(key, run) }
    none => every run: RunNumber { not @stands_by(key, run) }
  }

  if not @is_withdrawn(key.0, first) { return first }

  for row in @repeats.all().under(key) {
    run = row.key().3
    if not @is_withdrawn(key.0, run) { return run }
  }

  none
}

// Returns a decision's evidence, oldest first.
pub fn State.evaluations(self, build: Name, name: Name) -> List<Evaluation> {
  claim every each: Evaluation {
    result.has(each) == @has_evidence(build, Report { decision: name, evaluation: each })
  }

  claim if @is_valid() {
    @is_oldest_first(build, name, result) and every each in result {
      any run: RunNumber { @cites((build, name, each), run) }
    }
  }

  var cited = List<(RunNumber, Evaluation)>()
  for row in @evidence.all().under((build, name)) {
    invariant every (run, each) in cited {
      @stands_by((build, name, each), run)
        and _rest.rows_left().get((build, name, each)) is none
        and if @is_valid() { @cites((build, name, each), run) }
    }

    invariant cited.all_distinct(((_, each)) => each)
    invariant every each: Evaluation {
      if @has_evidence(build, Report { decision: name, evaluation: each })
          and _rest.rows_left().get((build, name, each)) is none {
        any found in cited { found.1 == each }
      }
    }

    key = row.key()
    prove key == (build, name, key.2)
    if @run_to_cite(key, row.value()) is some(run) { cited.push((run, key.2)) }
  }

  oldest_first = cited.sorted()
  prove every (run, each) in oldest_first {
    @stands_by((build, name, each), run) and if @is_valid() { @cites((build, name, each), run) }
  }

  prove if @is_valid() {
    every j in 0..oldest_first.size {
      every i in 0..j { @is_older(build, name, oldest_first[i].1, oldest_first[j].1) }
    }
  }

  oldest_first.map(((_, reported)) => reported)
}

pub spec fn State.is_oldest_first(self, build: Name, name: Name, listed: [Evaluation]) -> Bool {
  every j in 0..listed.size {
    every i in 0..j { @is_older(build, name, listed[i], listed[j]) }
  }
}

// Those that came with the same run are in their own order.
pub spec fn State.is_older(self, build: Name, name: Name, a: Evaluation, b: Evaluation) -> Bool {
  any first: RunNumber {
    any second: RunNumber {
      @cites((build, name, a), first)
        and @cites((build, name, b), second)
        and (first < second or (first == second and a < b))
    }
  }
}

pub fn State.tally(self, build: Name, name: Name) -> Tally fails Rejection {
  claim succeeds == (@uploaded(build, name) is not none)
  claim if succeeds {
    result.gaps() >= 0 and (result.gaps() == 0) == @has_no_gaps_in(build, name)
  }

  decision = @decision(build, name)
  evidence = @evaluations(build, name)
  prove every condition: Condition {
    covers(evidence, condition) == @is_covered(build, name, condition)
  }

  Tally.of(decision, evidence, @justified(build, name))
}

// Returns none if no standing run reported the evaluation.
pub fn State.earliest_standing_run(
  self,
  build: Name,
  name: Name,
  reported: Evaluation,
) -> (RunNumber, Run)? {
  claim if result is some((earliest, run)) {
    @stands_by((build, name, reported), earliest)
      and @runs.row((build, earliest)) == run
      and if @is_valid() { @cites((build, name, reported), earliest) }
  }

  key = (build, name, reported)
  number = try @run_to_cite(key, try @evidence.get(key))
  (number, @runs.get((build, number)) else panic("evidence is saved along with its run"))
}
