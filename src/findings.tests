import ./expression { Operator }
import ./generated { build, Few, Step }
import ./pairs { supported_condition }

test "three conditions take four combinations, since later suggestions reuse earlier ones" {
  var needed = Set<Evaluation>()
  for finding in examine(Decision.parse(each("a & b ^ c", "a && b || c", "(a | b) & c")), [], []) {
    if finding is :uncovered(:pair(a, b)) { needed.extend([a, b]) }
  }

  expect needed.size == 4
}

test "a suggestion asks for two new tests only if nothing run or suggested can be half of it" (
  steps: List<Step>,
  last: Operator,
  tried: List<u8>,
  justified: Few?,
) {
  decision = Decision {
    source: "",
    conditions: ["a", "b", "c", "d", "e"],
    expression: build(steps, last),
  }

  everything = List.filled_by(32, inputs => decision.expression.evaluate(u64(inputs)))
  var known = tried.map(inputs => everything[inputs % 32])
  for condition, finding in examine(
    decision,
    known,
    if justified is some(one) { [one] } else { [] },
  ) {
    :uncovered(:pair(a, b)) = finding else continue
    can_reuse =
      known.any(half => everything.any(other => supported_condition(half, other) == condition))
    expect (known.has(a) or known.has(b)) == can_reuse
    known.extend([a, b])
  }
}
