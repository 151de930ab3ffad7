test "an evaluation is written as it was read" (values: List<Value>, outcome: Bool) {
  letters = values.map(value => value.letter).join("")
  outcome_letter = if outcome { "T" } else { "F" }
  parsed = Evaluation.parse(letters, outcome_letter) else {
    expect values.size > 64
    return
  }

  expect parsed.outcome == outcome
  for condition, value in values { expect parsed.value(condition) == value }
  expect parsed.format(values.size) == "{letters} {outcome_letter}"
}

test "there can be 64 values, and no more" {
  expect Evaluation.parse("F" + "-".repeat(62) + "T", "F") == Evaluation {
    evaluated: 0x8000_0000_0000_0001,
    were_true: 0x8000_0000_0000_0000,
    outcome: false,
  }

  expect Evaluation.parse("T".repeat(64) + "-", "T") is none
}

expect Evaluation.parse("Tf", "T") is none
expect Evaluation.parse("TF", "-") is none
