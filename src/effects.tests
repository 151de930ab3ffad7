import ./decision { Decision }

// Returns the effects of `a`, given a value for `b` or none.
fn effects_of_a(source: Str, b: Bool?) -> Effects {
  setting = Setting {
    settled: if b is none { 0 } else { 2 },
    values: if b == true { 2 } else { 0 },
  }

  possible_effects(Decision.parse(source).expression, 0, setting)
}

const nothing = Effects { stays_false: false, stays_true: false, rises: false, falls: false }

test "a settled condition can mask the chosen one, or let it through" {
  expect effects_of_a("a && b", false) == Effects { ..nothing, stays_false: true }
  expect effects_of_a("a && b", true) == Effects { ..nothing, rises: true }
  expect effects_of_a("!a | b", none) == Effects { ..nothing, stays_true: true, falls: true }
  expect effects_of_a("a ^ b", none) == Effects { ..nothing, rises: true, falls: true }
}

test "a condition can cancel itself out" {
  expect effects_of_a("a || !a", none) == Effects { ..nothing, stays_true: true }
  expect effects_of_a("a ^ a", none) == Effects { ..nothing, stays_false: true }
}

test "another condition that's repeated has to be settled before the answer is exact" {
  expect effects_of_a("a && b && !b", none).may_change()
  expect not effects_of_a("a && b && !b", each(false, true)).may_change()
}
