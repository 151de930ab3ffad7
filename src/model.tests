// A slow, plain collector, written from SPEC.md and README.md. It shares no code with the server,
// and keeps a report as its text, such as "TF- F".

pub table Build | source: Str {
  v1            | "a && (b || c)"
  v10           | "a ^ b || c & a"
}

pub data Inputs { a: Bool, b: Bool, c: Bool }

// What the firmware would report.
pub fn Build.report(self, inputs: Inputs) -> Text {
  Inputs { a, b, c } = inputs
  match self {
    :v1 => "{letter(a)}{letter(b, a)}{letter(c, a and not b)} {letter(a and (b or c))}"
    :v10 => "{letter(a)}{letter(b)}{letter(c, a == b)} {letter(a != b or (c and a))}"
  }
}

fn letter(value: Bool, is_reached: Bool = true) -> Text {
  if not is_reached { "-" } else if value { "T" } else { "F" }
}

pub fn Build.can_report(self, report: Str) -> Bool {
  List.filled_by(8, n => @report(Inputs { a: n % 2 == 1, b: n % 4 >= 2, c: n >= 4 })).has(report)
}

pub fn is_pair(first: Str, second: Str, chosen: Size) -> Bool {
  first[4] != second[4]
    and [0, 1, 2].all(
      i => (first[i] != second[i] and first[i] != '-' and second[i] != '-') == (i == chosen)
    )
}

// `evidence` has the number of the first passing run that sent each report.
pub data Saved { runs: Int = 0, evidence: Map<Text, Int> = Map() }

pub fn Saved.is_covered(self, chosen: Size) -> Bool {
  @evidence.any((first, _) => @evidence.any((second, _) => is_pair(first, second, chosen)))
}

pub fn Saved.cite(self, report: Str) -> Text {
  if @evidence.get(report) is some(run) {
    "{report} run={run} test=t{run}"
  } else {
    "{report} needed"
  }
}
