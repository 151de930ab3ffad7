// A slow, plain collector, written from SPEC.md and README.md. It shares no code with the server,
// and keeps a report as its text, such as "TF- F".

pub table Build | source: Str {
  v1            | "a && (b || c)"
  v10           | "a ^ b || c & a"
}

pub data Inputs { a: Bool, b: Bool, c: Bool }

// What the firmware would report.
pub fn Build.report(self, inputs: Inputs) -> Text {
  Inputs { a, b, c } = inputs
  match self {
    :v1 => "{letter(a)}{letter(b, a)}{letter(c, a and not b)} {letter(a and (b or c))}"
    :v10 => "{letter(a)}{letter(b)}{letter(c, a == b)} {letter(a != b or (c and a))}"
  }
}

fn letter(value: Bool, is_reached: Bool = true) -> Text {
  if not is_reached { "-" } else if value { "T" } else { "F" }
}

pub fn Build.can_report(self, report: Str) -> Bool {
  List.filled_by(8, n => @report(Inputs { a: n % 2 == 1, b: n % 4 >= 2, c: n >= 4 })).has(report)
}

pub fn is_pair(first: Str, second: Str, chosen: Size) -> Bool {
  first[4] != second[4]
    and [0, 1, 2].all(
      i => (first[i] != second[i] and first[i] != '-' and second[i] != '-') == (i == chosen)
    )
}

// `reports` has the accepted ones.
pub data Run { reports: List<Text>, rejected: Int, has_passed: Bool, rig: Text, ended: Moment }

// `reasons` has each condition's latest justification, unless that was retracted.
pub data Saved {
  runs: List<Run> = [],
  reasons: Map<Size, Text> = Map(),
  entries: Int = 0,
  is_signed: Bool = false,
}

// The number of the first passing run that sent each report.
pub fn Saved.evidence(self) -> Map<Text, Int> {
  var first = Map<Text, Int>()
  for at, run in @runs {
    for report in run.reports {
      if run.has_passed and not first.has(report) { first[report] = at + 1 }
    }
  }

  first
}

pub fn Saved.is_covered(self, chosen: Size) -> Bool {
  reports = @evidence().keys()
  reports.any(first => reports.any(second => is_pair(first, second, chosen)))
}

pub fn Saved.status(self, chosen: Size) -> Text {
  if @is_covered(chosen) {
    "covered"
  } else if @reasons.has(chosen) {
    "justified"
  } else {
    "uncovered"
  }
}

pub fn Saved.count(self, status: Str) -> Int {
  [0, 1, 2].count(chosen => @status(chosen) == status)
}

pub fn Saved.rejected(self) -> Int { @runs.filter(run => run.has_passed).sum(run => run.rejected) }

pub fn Saved.cite(self, report: Str) -> Text {
  if @evidence().get(report) is some(run) {
    "{report} run={run} test=t{run}"
  } else {
    "{report} needed"
  }
}

pub fn Saved.cites_only_standing_runs(self, pair: Str) -> Bool {
  for at, run in @runs {
    if not run.has_passed and pair.contains(" run={at + 1} ") { return false }
  }

  true
}

// Each of these returns the server's reply, without any detail that's in words.

// A withdrawn run is as if it had failed.
pub fn Saved.withdraw(edit self, run: Int) -> Text {
  if @is_signed { return "ERR signed" }
  if not 1 <= run <= @runs.size { return "ERR missing" }
  if not @runs[run - 1].has_passed { return "ERR conflict" }
  @runs[run - 1].has_passed = false
  @log()
}

// It's a WITHDRAW for each of the rig's runs from that time on, and lists those that were accepted.
// Then it lists each build in which some still stand.
pub fn recall(edit builds: [Saved], rig: Str, since: Moment) -> Text {
  if not builds.any(saved => saved.runs.any(run => run.rig == rig)) { return "ERR missing" }

  var lines = List<Text>()
  for build in Build.all {
    edit saved = builds[Int(build)]
    for at, run in copy saved.runs {
      if run.rig == rig and run.ended >= since and saved.withdraw(at + 1).starts_with("OK") {
        lines.push("\n{build.name} {at + 1} entry={saved.entries}")
      }
    }
  }

  for build in Build.all {
    left =
      builds[Int(build)].runs.count(run => run.has_passed and run.rig == rig and run.ended >= since)
    if left > 0 { lines.push("\n{build.name} signed runs={left}") }
  }

  "OK {lines.size}{lines.join("")}"
}

pub fn Saved.justify(edit self, chosen: Size, reason: Str) -> Text {
  if @is_signed { return "ERR signed" }
  if @is_covered(chosen) { return "ERR conflict" }
  @reasons[chosen] = reason
  @log()
}

pub fn Saved.retract(edit self, chosen: Size) -> Text {
  if @is_signed { return "ERR signed" }
  if @reasons.swap_remove(chosen) is none { return "ERR conflict" }
  @log()
}

pub fn Saved.sign(edit self, known_rejected: Int) -> Text {
  if @is_signed { return "ERR signed" }
  if @count("uncovered") > 0 { return "ERR gaps {@count("uncovered")}" }
  if @rejected() != known_rejected { return "ERR rejected {@rejected()}" }
  @is_signed = true
  @log()
}

fn Saved.log(edit self) -> Text {
  @entries += 1
  "OK {@entries}"
}
