// What reviewers read. Each answer is a list of lines, made from the State at one moment.
import time
import ./decision { Decision }
import ./evaluation { Condition, Evaluation }
import ./findings { examine, Finding, Tally }
import ./open_run { Report }
import ./protocol { Query }
import ./rejection { Rejection }
import ./state { EntryNumber, Name, RecallOutcome, RunNumber, State }

const page_size = 1_000

pub fn answer(saved: State, query: Query) -> List<Text> fails Rejection {
  match query {
    :builds(after) => saved.builds(after, page_size)
    :runs(build, after) => runs(saved, build, after)
    :coverage(build) => coverage(saved, build)
    :show(build, name) => show(saved, build, name)
    :gaps(build, after) => gaps(saved, build, after)
    :log(build, after) => log(saved, build, after)
  }
}

// The runs that a recall withdrew, and then the signed builds that it had to leave alone.
pub fn recall_lines(outcome: RecallOutcome) -> List<Text> {
  withdrawn = outcome.withdrawn.map(each => "{each.build} {each.run} entry={each.entry}")
  withdrawn + outcome.signed.map((build, counted) => "{build} signed runs={counted.size}")
}

fn runs(saved: State, build: Name, after: RunNumber) -> List<Text> {
  saved.check_build(build)
  saved.runs_after(build, after, page_size).map(((number, run)) => {
    counts = "accepted={run.accepted} rejected={run.rejected}"
    origin = "test={run.test} rig={run.rig}"
    status = if saved.is_withdrawn(build, number) { "withdrawn" } else { run.verdict.name }
    "{number} {status} {origin} {counts} ended={time.format(run.ended)}"
  })
}

fn log(saved: State, build: Name, after: EntryNumber) -> List<Text> {
  saved.check_build(build)
  saved.entries_after(build, after, page_size).map(((number, entry)) => {
    stamp = "by={entry.stamp.reviewer} at={time.format(entry.stamp.at)}"
    match entry.action {
      :withdrew(run, reason) => "{number} withdrew {run} {stamp} {reason}"
      :justified(name, condition, reason) =>
        "{number} justified {name} {condition} {stamp} {reason}"
      :retracted(name, condition, reason) =>
        "{number} retracted {name} {condition} {stamp} {reason}"
      :signed => "{number} signed {stamp}"
    }
  })
}

// The first line is the total for the build.
fn coverage(saved: State, build: Name) -> List<Text> {
  saved.check_build(build)
  var lines = List<Text>(), total = Tally {}
  for name in saved.decision_names(build) {
    tally = saved.tally(build, name)
    lines.push(tally_line(name, tally))
    total.add(tally)
  }

  lines.insert(0, tally_line(build, total))
  if saved.is_signed(build) { lines[0].add(" signed") }
  lines
}

fn tally_line(name: Name, tally: Tally) -> Text {
  var line = "{name} {tally.covered}/{tally.conditions}"
  if tally.justified != 0 { line.add(" justified={tally.justified}") }
  line
}

// The first line is the expression, and then there's one for each condition.
fn show(saved: State, build: Name, name: Name) -> List<Text> {
  claim succeeds == (saved.uploaded(build, name) is not none)
  claim if saved.uploaded(build, name) is some(decision) {
    subject = Subject { saved, build, name, decision }
    found = examine(decision, saved.evaluations(build, name), saved.justified(build, name))
    succeeds
      and result.size == 1 + found.size
      and result[0] == decision.source
      and every condition, finding in found {
        result[1 + condition]
          == "{decision.conditions[condition]} {subject.status(condition, finding)}"
      }
  }

  shown = Subject { saved, build, name, decision: saved.decision(build, name) }
  var lines: List<Text> = [shown.decision.source]
  for condition, finding in examine_in(saved, build, name, shown.decision) {
    lines.push(shown.line(condition, finding))
  }

  lines
}

// A page has all the gaps of the decisions that it reaches, so the next can begin after a name.
fn gaps(saved: State, build: Name, after: Name?) -> List<Text> {
  saved.check_build(build)
  var lines = List<Text>(), decisions_listed = 0
  for name in saved.decision_names(build) {
    if after is some(last) and name <= last { continue }
    found = gaps_in(saved, build, name)
    if not found.is_empty() { decisions_listed += 1 }
    lines.append(found)
    if decisions_listed == page_size { break }
  }

  lines
}

fn gaps_in(saved: State, build: Name, name: Name) -> List<Text> {
  // GAPS lists a decision exactly when it would stop SIGN.
  claim if succeeds { result.is_empty() == saved.has_no_gaps_in(build, name) }

  shown = Subject { saved, build, name, decision: saved.decision(build, name) }
  found = examine_in(saved, build, name, shown.decision)
  prove every condition, finding in found {
    (finding is :uncovered(_)) == saved.is_gap(build, name, condition)
  }

  var lines = List<Text>()
  for condition, finding in found {
    invariant lines.is_empty() == every done in 0..condition { found[done] is not :uncovered(_) }

    if finding is :uncovered(_) { lines.push("{name} {shown.line(condition, finding)}") }
  }

  lines
}

fn examine_in(saved: State, build: Name, name: Name, decision: Decision) -> List<Finding> {
  examine(decision, saved.evaluations(build, name), saved.justified(build, name))
}

// The decision that's being shown.
type Subject { saved: read State, build: Name, name: Name, decision: Decision }

fn Subject.line(self, condition: Condition, finding: Finding) -> Text {
  "{@decision.conditions[condition]} {@status(condition, finding)}"
}

fn Subject.status(self, condition: Condition, finding: Finding) -> Text {
  claim result.starts_with("covered ") == (finding is :covered(..))
  claim result.starts_with("justified ") == (finding is :justified)
  claim (result == "uncovered impossible") == (finding is :uncovered(:impossible))
  claim if finding is :covered(a, b) | :uncovered(:pair(a, b)) {
    result.ends_with("covered {@cite(a)} / {@cite(b)}")
  }

  match finding {
    :covered(first, second) => "covered {@pair(first, second)}"
    :justified => {
      (reviewer, reason) = @saved.justification(@build, @name, condition)
        else panic("a justified condition has a justification")
      "justified by={reviewer} {reason}"
    }
    :uncovered(:pair(first, second)) => "uncovered {@pair(first, second)}"
    :uncovered(:impossible) => "uncovered impossible"
    :uncovered(:gave_up) => "uncovered unsolved"
  }
}

fn Subject.pair(self, first: Evaluation, second: Evaluation) -> Text {
  "{@cite(first)} / {@cite(second)}"
}

// Writes an evaluation, and the run that it came from if it's part of the evidence.
fn Subject.cite(self, cited: Evaluation) -> Text {
  claim (result == "{cited.format(@decision.conditions.size)} needed")
    == not @saved.has_evidence(@build, Report { decision: @name, evaluation: cited })
  claim if @saved.earliest_standing_run(@build, @name, cited) is some((earliest, its_run)) {
    result == "{cited.format(@decision.conditions.size)} run={earliest} test={its_run.test}"
  }

  values = cited.format(@decision.conditions.size)
  (number, run) = @saved.earliest_standing_run(@build, @name, cited) else return "{values} needed"
  "{values} run={number} test={run.test}"
}

// Once a condition is covered, SHOW gives the same pair for it, whatever is saved later, until a
// run that it cites is withdrawn.
pub proof fn pair_never_changes(
  earlier: State,
  later: State,
  build: Name,
  name: Name,
  decision: Decision,
  condition: Condition,
) {
  require earlier.is_valid(), later.is_valid(), later.follows(earlier)

  spec was = earlier.evaluations(build, name)
  spec now = later.evaluations(build, name)
  claim if examine(decision, was, earlier.justified(build, name)).get(condition)
        is some(:covered(a, b))
      and later.upholds(earlier, (build, name, a))
      and later.upholds(earlier, (build, name, b)) {
    examine(decision, now, later.justified(build, name))[condition] == :covered(a, b)
  }

  prove every at, kept in was {
    if later.upholds(earlier, (build, name, kept)) { state.keeps_place(was, now, at) }
  } by {
    state.evaluation_keeps_place(earlier, later, build, name, at)
  }

  state.first_pair_stays(was, now, condition)
}

// The build could produce what SHOW suggests, and once both halves are evidence, SHOW says
// `covered`.
pub proof fn suggestion_covers(
  earlier: State,
  later: State,
  build: Name,
  name: Name,
  decision: Decision,
) {
  require earlier.uploaded(build, name) == decision
  claim every condition, finding in examine_in(earlier, build, name, decision) {
    if finding is :uncovered(:pair(a, b)) {
      first = Report { decision: name, evaluation: a }
      second = Report { decision: name, evaluation: b }
      earlier.could_produce(build, first)
        and earlier.could_produce(build, second)
        and if later.has_evidence(build, first) and later.has_evidence(build, second) {
          examine_in(later, build, name, decision)[condition] is :covered(..)
        }
    }
  }
}
