// A run that a rig is still streaming. It belongs to the rig's connection, and nothing of it is
// saved until its verdict is known.
import ./evaluation { Evaluation }
import ./rejection { Rejection }
import ./state { Name, State }

const max_distinct_reports = 100_000

pub data Report { decision: Name, evaluation: Evaluation }

pub type OpenRun {
  pub readonly build: Name,
  pub readonly test: Name,
  pub readonly rig: Text,
  pub readonly reports: Set<Report> = Set(),  // the accepted ones, without repeats
  pub readonly accepted: Int = 0,
  pub readonly rejected: Int = 0,
}

pub fn OpenRun.begin(saved: State, build: Name, test: Name, rig: Str) -> OpenRun fails Rejection {
  saved.check_unsigned(build)
  saved.check_build(build)
  OpenRun { build, test, rig }
}

pub fn OpenRun.report(edit self, saved: State, decision: Name, values: Str, outcome: Str)
    fails Rejection {
  claim if fails { identical(@reports, old @reports) }
  claim @build == old @build
  claim @rejected == old @rejected + if fails { 1 } else { 0 }

  // The run gains just the report that was sent, and only if its own build could have produced it.
  claim if succeeds {
    as_sent(decision, values, outcome) is some(sent)
      and saved.could_produce(@build, sent)
      and every each: Report {
        @reports.has(each) == (each == sent or (old @reports).has(each))
      }
  }

  // One that it could have produced is never called a contradiction, and is kept if there's room.
  claim if as_sent(decision, values, outcome) is some(sent) and saved.could_produce(@build, sent) {
    not fails Rejection { kind: :contradiction, .. }
      and if saved.uploaded(@build, decision) is some(known)
          and values.size == known.conditions.size
          and ((old @reports).size < 100_000 or (old @reports).has(sent)) {
            succeeds
          }
  }

  @keep(check_report(saved, @build, decision, values, outcome)) catch rejection {
    @rejected += 1
    fail rejection
  }

  @accepted += 1
}

spec fn as_sent(decision: Name, values: Str, outcome: Str) -> Report? {
  Report { decision, evaluation: try Evaluation.parse(values, outcome) }
}

fn OpenRun.keep(edit self, take report: Report) fails Rejection {
  if @reports.size >= max_distinct_reports and not @reports.has(report) {
    fail Rejection(:quota, "a run has at most {max_distinct_reports} different reports")
  }

  @reports.add(report)
}

fn check_report(saved: State, build: Name, name: Name, values: Str, outcome: Str) -> Report
    fails Rejection {
  decision = saved.decision(build, name)
  count = decision.conditions.size
  if values.size != count {
    fail Rejection(:values, "expected {count.with_noun("value", "values")}")
  }

  reported = Evaluation.parse(values, outcome)
    else fail Rejection(:values, "a value is T, F or -, and an outcome is T or F")
  if not decision.expression.can_produce(reported) {
    fail Rejection(:contradiction, "{decision.source} can't give {values} {outcome}")
  }

  Report { decision: name, evaluation: reported }
}
