// Saves a run at its END. The limit on a decision's evaluations gives way to a run that helps to
// cover it, or the suggestions for a full decision could never be followed.
import cores
import server/rules
import ./decision { Decision }
import ./evaluation { Condition, Evaluation, max_conditions }
import ./findings { covers, examine, Finding }
import ./open_run { OpenRun, Report }
import ./pairs { supported_condition, supports }
import ./rejection { Rejection }
import ./state { database, Name, Overfull, RunNumber, State, Verdict }

// How many evaluations such a run may add. It's enough for all of a decision's suggestions at once.
const max_extra = 2 * max_conditions

pub fn save(run: OpenRun, verdict: Verdict) -> RunNumber {
  var exempt = Set<Name>()
  loop {
    return database.change(
      rules.no_caller(),
      (state, tx) => state.save_run(run, verdict, tx.now, exempt),
    ) catch Overfull(full) {
      check_exempt(run, full.decision)
      exempt.add(full.decision)
      continue
    }
  }
}

// This takes as long as a SHOW, so it's kept out of the change, where it would hold up other rigs.
fn check_exempt(run: OpenRun, name: Name) {
  saved = database.state()
  is_exempt = cores.compute(() => {
    evidence = saved.evaluations(run.build, name)
    may_exceed_limit(saved.decision(run.build, name), evidence, additions(saved, run, name))
  }) else fail Rejection(:down, "nothing was saved")

  if not is_exempt {
    fail Rejection(
      :quota,
      "{name} would have over {state.max_evaluations_per_decision} different evaluations, so send just those that SHOW says are needed",
    )
  }
}

fn additions(saved: State, run: OpenRun, name: Name) -> List<Evaluation> {
  claim every evaluation: Evaluation {
    report = Report { decision: name, evaluation }
    result.has(evaluation)
      == (run.reports.has(report) and not saved.has_evidence(run.build, report))
  }

  run.reports.keys()
    .filter(
      report => report.decision == name
        and saved.first_run_with(run.build, name, report.evaluation) is none
    )
    .map(report => report.evaluation)
}

fn may_exceed_limit(decision: Decision, evidence: [Evaluation], added: [Evaluation]) -> Bool {
  // Either half of a suggested pair is let in.
  claim every finding in examine(decision, evidence) {
    if added.size <= 128 and finding is :uncovered(:pair(a, b)) and (added.has(a) or added.has(b)) {
      result
    }
  }

  // So is anything that covers a condition, such as a pair that was suggested some runs ago.
  claim every condition in 0..decision.conditions.size {
    if added.size <= 128
        and not covers(evidence, condition)
        and covers(evidence + added, condition) {
      result
    }
  }

  if added.is_empty() { return true }  // Another rig has just saved the same evaluations.
  if added.size > max_extra { return false }

  for condition, finding in examine(decision, evidence) {
    :uncovered(suggestion) = finding else continue
    if suggestion is :pair(a, b) and (added.has(a) or added.has(b)) { return true }
    if pairs_with(added, evidence, condition) or pairs_with(added, added, condition) { return true }
  }

  false
}

fn pairs_with(added: [Evaluation], others: [Evaluation], chosen: Condition) -> Bool {
  claim result == any a in added {
    any b in others { supports(a, b, chosen) or supports(b, a, chosen) }
  }

  added.any(a => others.any(b => supported_condition(a, b) == chosen))
}
