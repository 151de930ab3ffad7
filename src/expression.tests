import ./decision { Decision }
import ./generated { reports_of_three }

// Tries every report of three conditions, and lists those that are accepted.
fn accepted_reports(source: Str) -> Text {
  root = Decision.parse(source).expression
  var accepted = List<Text>()
  for (values, outcome) in reports_of_three() {
    report = Evaluation.parse(values, outcome) else panic("the letters are valid")
    if root.can_produce(report) { accepted.push("{values} {outcome}") }
  }

  accepted.join(", ")
}

test "a report has to skip just what C would, and have the right outcome" {
  expect accepted_reports("a && (b || c)") == "F-- F, TFF F, TFT T, TT- T"
  expect accepted_reports("!(a && b) && c") == "F-F F, F-T T, TFF F, TFT T, TT- F"
  expect accepted_reports("a & b || c") == "FFF F, FFT T, FTF F, FTT T, TFF F, TFT T, TT- T"
  expect accepted_reports("a | b || c") == "FFF F, FFT T, FT- T, TF- T, TT- T"
  expect accepted_reports("a ^ b && c") == "FF- F, FTF F, FTT T, TFF F, TFT T, TT- F"
}

test "a repeated condition has one value, and is skipped only if none of its appearances is reached" {
  expect accepted_reports("a && b || !a && c") == "F-F F, F-T T, TF- F, TT- T"
  expect accepted_reports("a && b || c && b") == "FFT F, FTT T, F-F F, TFF F, TFT F, TT- T"
}
