// The runs that have ended, and how one is saved along with its reports.
part of state

// A run stands if it passed and hasn't been withdrawn. Only standing runs are evidence.
spec fn State.stands(self, key: (Name, RunNumber)) -> Bool {
  @runs.row(key) is some(run) and run.verdict is :passed and @withdrawals.row(key) is none
}

// RECALL and SIGN may ask this of a million rows, and each read of a row's key or value takes time.
// So it's given the run that they've read, reads only a passed run's key, and hands that back.
inline fn State.key_if_standing(
  self,
  row: store.IterRow<(Name, RunNumber), Run>,
  run: Run,
) -> (Name, RunNumber)? {
  proved require @runs.row(row.key()) == run
  claim result == if @stands(row.key()) { some(row.key()) } else { none }

  if run.verdict is :failed { return none }

  key = row.key()
  if @withdrawals.has(key) { none } else { key }
}

pub fn State.is_withdrawn(self, build: Name, run: RunNumber) -> Bool {
  @withdrawals.has((build, run))
}

pub fn State.runs_after(
  self,
  build: Name,
  after: RunNumber,
  limit: Size,
) -> List<(RunNumber, Run)> {
  @runs.all().under(build).after((build, after)).limit(limit).map(row => (row.key().1, row.value()))
}

pub fn State.save_run(edit self, run: OpenRun, verdict: Verdict, ended: Moment) -> RunNumber
    fails Rejection {
  // Only a signature turns a run away, or a suggestion in it would be lost.
  claim if (old self).is_signed(run.build) {
    fails Rejection { kind: :signed, .. } and identical(self, old self)
  } else {
    succeeds
  }

  claim if verdict is :failed {
    identical(@evidence, old @evidence) and identical(@repeats, old @repeats)
  }

  // A run that passed stands by all of its reports, in its own build, and nothing else changes.
  claim if succeeds and verdict is :passed and (old self).is_valid() {
    every key: EvidenceKey {
      every reporter: RunNumber {
        @stands_by(key, reporter)
          == ((old self).stands_by(key, reporter) or (reporter == result and is_in(run, key)))
      }
    }
  }

  // It's saved under a new number, which its new evidence cites, and all else is left alone.
  claim identical(self, State { ..old self, runs: @runs, evidence: @evidence, repeats: @repeats })
  claim if succeeds {
    result == (old self).run_count(run.build) + 1
      and (old @runs).row((run.build, result)) is none
      and @runs.row((run.build, result)) is some(row)
      and row.verdict == verdict
      and row.test == run.test
      and row.rejected == run.rejected
      and @runs.differs_only_at(old @runs, (run.build, result))
      and @run_count(run.build) == result
      and every build: Name { @run_count(build) >= (old self).run_count(build) }
      and @adds_evidence_to(old self, run.build, result)
  }

  @check_unsigned(run.build)
  number = @runs.count_under(run.build) + 1
  @runs.insert((run.build, number), Run {
    test: run.test,
    rig: run.rig,
    verdict,
    ended,
    accepted: run.accepted,
    rejected: run.rejected,
  })

  if verdict is :failed { return number }

  for report in run.reports {
    invariant @adds_evidence_to(old self, run.build, number)
    invariant every each: EvidenceKey {
      repeat = (each.0, each.1, each.2, number)
      if is_in(run, each) and not _rest.has(Report { decision: each.1, evaluation: each.2 }) {
        @has_reported(each, number)
      } else {
        @evidence.row(each) == (old @evidence).row(each)
          and @repeats.row(repeat) == (old @repeats).row(repeat)
      }
    }

    key = (run.build, report.decision, report.evaluation)
    if @evidence.has(key) {
      @repeats.insert((run.build, report.decision, report.evaluation, number), Repeat {})
    } else {
      @evidence.insert(key, number)
    }
  }

  number
}

spec fn is_in(run: OpenRun, key: EvidenceKey) -> Bool {
  key.0 == run.build and run.reports.has(Report { decision: key.1, evaluation: key.2 })
}

// The evidence and its repeats are `earlier`'s, apart from new rows that cite this run.
spec fn State.adds_evidence_to(self, earlier: State, build: Name, number: RunNumber) -> Bool {
  (every key: EvidenceKey {
    @evidence.row(key) == earlier.evidence.row(key)
      or (earlier.evidence.row(key) is none and key.0 == build and @evidence.row(key) == number)
  })
    and every key: RepeatKey {
      @repeats.row(key) == earlier.repeats.row(key)
        or (earlier.repeats.row(key) is none
          and key.0 == build
          and key.3 == number
          and earlier.evidence.row((key.0, key.1, key.2)) is not none)
    }
}
