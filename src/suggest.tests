import ./decision { Decision }
import ./expression { Operator }
import ./generated { build, chain, Step }
import ./pairs { find_pairs }

fn suggested(source: Str, chosen: Condition, known: [Evaluation] = []) -> Text {
  parsed = Decision.parse(source)
  count = parsed.conditions.size
  match suggest(parsed.expression, chosen, known) {
    :pair(a, b) => "{a.format(count)} / {b.format(count)}"
    :impossible => "impossible"
    :gave_up => "gave up"
  }
}

expect suggested("a", 0) == "F F / T T"
expect suggested("a && (b || c)", 1) == "TFF F / TT- T"
expect suggested("a && b || !a && c", 0) == "F-T T / TF- F"
expect suggested("a && b || a", 1) == "impossible"
expect suggested("a || !a", 0) == "impossible"

test "an evaluation that's already known is reused, if it can be half of the pair" {
  known = [("TFF", "F"), ("TT-", "T")].filter_map(
    ((values, outcome)) => Evaluation.parse(values, outcome)
  )
  expect suggested("a && (b || c)", 0) == "F-- F / TFT T"
  expect suggested("a && (b || c)", 0, known) == "F-- F / TT- T"
}

test "the one pair among 64 conditions is found" {
  others = "T".repeat(63)
  expect suggested(chain(64, "&"), 0) == "F{others} F / T{others} T"
}

test "twelve repeated conditions are searched in full, and a search that's cut short says so" {
  for (repeated, answer) in [(12, "impossible"), (30, "gave up")] {
    parity = chain(repeated, "^")
    expect suggested("a && ({parity}) && !({parity})", 0) == answer
  }
}

test "a suggestion covers its condition whenever running every combination would" (
  steps: List<Step>,
  last: Operator,
  tried: List<u8>,
) {
  root = build(steps, last)
  everything = List.filled_by(32, inputs => root.evaluate(u64(inputs)))
  known = tried.map(inputs => everything[inputs % 32])
  for chosen, pair in find_pairs(everything)[..5] {
    suggestion = suggest(root, chosen, known)
    if pair is none {
      expect suggestion == :impossible
    } else {
      expect suggestion is :pair(a, b)
        and everything.has(a)
        and everything.has(b)
        and find_pairs([a, b])[chosen] is not none
    }
  }
}
