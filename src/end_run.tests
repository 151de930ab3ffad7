fn seen(texts: [Str]) -> List<Evaluation> {
  texts.map(text => {
    (values, outcome) = text.cut(' ')
    Evaluation.parse(values, outcome else "") else panic("the test has a typo")
  })
}

fn is_let_in(evidence: [Str], added: [Str]) -> Bool {
  may_exceed_limit(Decision.parse("a & (b | c)"), seen(evidence), seen(added))
}

test "a full decision takes half of a suggested pair, but not half of any other" {
  expect is_let_in([], ["FFT F"])
  expect not is_let_in([], ["FTT F"])
}

test "a full decision takes what covers a condition, even if that isn't what's suggested now" {
  expect is_let_in([], ["FTT F", "TTT T"])
  expect is_let_in(["FFT F", "FTT F"], ["TTT T"])
}

test "a full decision doesn't take a second pair for a condition" {
  expect not is_let_in(["FFT F", "TFT T"], ["FTT F", "TTT T"])
}

test "a run isn't refused because another rig saved its evaluations first" {
  expect is_let_in(["FFT F"], [])
}

test "a run can add 128 evaluations to a full decision, and no more" {
  decision = Decision.parse("a ^ b ^ c ^ d ^ e ^ f ^ g ^ h")
  added = List.filled_by(129, inputs => decision.expression.evaluate(u64(inputs)))
  expect may_exceed_limit(decision, [], added[..128])
  expect not may_exceed_limit(decision, [], added)
}
