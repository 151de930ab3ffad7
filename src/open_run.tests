import ./decision { Decision }
import ./generated { reports_of_three }

// Sends every report of three conditions, and lists those that the run keeps.
fn kept_reports(saved: State, build: Name) -> Text {
  var run = OpenRun.begin(saved, build, "t", "bench")
  for (values, outcome) in reports_of_three() {
    run.report(saved, "d", values, outcome) catch rejection {
      expect rejection.kind == :contradiction
    }
  }

  expect run.accepted == run.reports.size and run.rejected == 54 - run.reports.size
  run.reports.map(report => report.evaluation.format(3)).join(", ")
}

test "a run keeps just the reports that its own build's expression could give" {
  var saved = State()
  saved.add_decision("v1", "d", Decision.parse("a && (b || c)"))
  saved.add_decision("v2", "d", Decision.parse("a || b && c"))
  expect kept_reports(saved, "v1") == "F-- F, TFF F, TFT T, TT- T"
  expect kept_reports(saved, "v2") == "FF- F, FTF F, FTT T, T-- T"
}
