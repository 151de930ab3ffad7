import random
import ./decision { Decision }
import ./generated { chain }

fn seen(text: Str) -> Evaluation {
  (values, outcome) = text.cut(' ')
  Evaluation.parse(values, outcome else "") else panic("the test has a typo")
}

test "a pair differs in one condition and in the outcome" {
  expect supported_condition(seen("TT T"), seen("TF F")) == 1
  expect supported_condition(seen("TT T"), seen("FF F")) is none
  expect supported_condition(seen("FT F"), seen("FF F")) is none
  expect supported_condition(seen("TT T"), seen("TT T")) is none
}

test "a skipped condition neither spoils a pair nor is supported by it" {
  expect supported_condition(seen("F-- F"), seen("TFT T")) == 0
  expect supported_condition(seen("T- F"), seen("TT T")) is none
}

test "the last of 64 conditions can be supported" {
  prefix = "T".repeat(63)
  expect supported_condition(seen("{prefix}T T"), seen("{prefix}F F")) == 63
}

test "each condition gets the pair that was completed first" {
  found = find_pairs(["F-- F", "TT- T", "TFT T", "TFF F"].map(text => seen(text)))
  expect found[0] == Pair { earlier: 0, later: 1 }
  expect found[1] == Pair { earlier: 1, later: 3 }
  expect found[2] == Pair { earlier: 2, later: 3 }
  expect found[3] is none
}

expect find_pairs([]).all(pair => pair is none)

test "half a million evaluations are searched without comparing every two" {
  root = Decision.parse(chain(19, "^")).expression
  found = find_pairs(List.filled_by(1 << 19, inputs => root.evaluate(u64(inputs))))
  for condition in 0..19 {
    expect found[condition] == Pair { earlier: 0, later: 1 << condition }
  }
}

test "the search stays quick whatever the expression's shape" {
  evaluations = exercise(each(shapes()), 150_000, seed: 1)
  expect find_pairs(evaluations).size == 64  // Comparing every two would run out of steps.
}

test "the search finds the pairs that comparing every two evaluations does" {
  evaluations = exercise(each(shapes()), each(40, 1000), seed: 2)
  var expected: List<Pair?> = List.filled(64, none)
  for later, b in evaluations {
    for earlier, a in evaluations[..later] {
      if supported_condition(a, b) is some(condition) and expected[condition] is none {
        expected[condition] = Pair { earlier, later }
      }
    }
  }

  expect find_pairs(evaluations) == expected
}

// These give few pairs or many, and skip nothing, a little or half of their conditions.
fn shapes() -> List<Text> {
  [
    chain(12, "^"),
    chain(64, "^"),
    "mode && {chain(20, "^", "a")} || !mode && {chain(20, "^", "b")}",
    "({chain(16, "^", "a")} || {chain(16, "^", "b")}) && {chain(16, "^")}",
    List.filled_by(16, i => "(a{i} && b{i})").join("^"),
    List.filled_by(16, i => "a{i} && b{i} && c{i} && d{i}").join("||"),
  ]
}

fn exercise(source: Str, times: Size, seed: Int) -> List<Evaluation> {
  root = Decision.parse(source).expression
  var rng = random.new(seed)
  List.filled_by(times, _ => root.evaluate(rng.next()))
}
