// Suggests the combinations that would cover a condition.
import ./effects { possible_effects, Setting }
import ./evaluation { Condition, Conditions, Evaluation, includes, only }
import ./expression { Expression, skipped_conditions_are_ignored }
import ./pairs { support_in_bits, supports }

// With repeated conditions the search is as hard as SAT, so it's bounded. This many steps are
// always enough for a decision in which no more than 12 are repeated.
const max_steps = 10_000

pub type Suggestion =
  | pair(Evaluation, Evaluation)
  | impossible  // The condition can never change the decision by itself.
  | gave_up

// Prefers a pair that has one of the `known` evaluations, since that takes just one new test.
pub fn suggest(root: Expression, chosen: Condition, known: [Evaluation]) -> Suggestion {
  claim if result is :pair(a, b) {
    supports(a, b, chosen) and root.produces(a.were_true, a) and root.produces(b.were_true, b)
  }

  claim if result is :impossible {
    every inputs: Conditions { not decides(root, chosen, inputs) }
  }

  var steps_left = max_steps
  search = Search { root, chosen, usage: usage_in(root) }
  match search.complete(Setting { settled: 0, values: 0 }, edit steps_left) {
    :found(inputs) => pair_at(root, chosen, search.complete_any(known) else inputs)
    :ruled_out => :impossible
    :out_of_steps => :gave_up
  }
}

// Changing just the chosen condition changes the outcome.
pub spec fn decides(root: Expression, chosen: Condition, inputs: Conditions) -> Bool {
  root.holds(inputs | only(chosen)) != root.holds(inputs & ~only(chosen))
}

fn pair_at(root: Expression, chosen: Condition, inputs: Conditions) -> Suggestion {
  proved require decides(root, chosen, inputs)
  claim result is :pair(a, b)
    and supports(a, b, chosen)
    and root.produces(a.were_true, a)
    and root.produces(b.were_true, b)

  off = inputs & ~only(chosen)
  on = inputs | only(chosen)
  a = root.evaluate(off)
  b = root.evaluate(on)
  proof skipped_conditions_are_ignored(root, off, a.were_true)
  proof skipped_conditions_are_ignored(root, on, b.were_true)

  // If either had skipped the chosen condition, their outcomes would be the same.
  prove if not includes(a.evaluated, chosen) { false } by {
    skipped_conditions_are_ignored(root, off, on)
  }

  prove if not includes(b.evaluated, chosen) { false } by {
    skipped_conditions_are_ignored(root, on, off)
  }

  proof support_in_bits(a, b, chosen)
  :pair(a, b)
}

type Search { root: read Expression, chosen: Condition, usage: Usage }
  claim @usage.used == @root.mentions()

type Completion = found(inputs: Conditions) | ruled_out | out_of_steps

fn Search.complete_any(self, known: [Evaluation]) -> Conditions? {
  claim if result is some(inputs) { decides(@root, @chosen, inputs) }

  var steps_left = max_steps
  for start in known {
    if not includes(start.evaluated, @chosen) { continue }
    match @complete(
      Setting { settled: start.evaluated, values: start.were_true },
      edit steps_left,
    ) {
      :found(inputs) => return inputs
      :ruled_out => {}
      :out_of_steps => break
    }
  }

  none
}

// Settles the remaining conditions so that the chosen one decides the outcome.
fn Search.complete(self, setting: Setting, edit steps_left: Int) -> Completion {
  claim terminates
  claim steps_left <= old steps_left
  claim if result is :found(inputs) { decides(@root, @chosen, inputs) }
  claim if result is :ruled_out {
    every inputs: Conditions {
      if setting.allows(inputs) { not decides(@root, @chosen, inputs) }
    }
  }

  decreases max(steps_left, 0)

  if steps_left <= 0 { return :out_of_steps }
  steps_left -= 1
  if not possible_effects(@root, @chosen, setting).may_change() { return :ruled_out }

  free = @usage.used & ~setting.settled & ~only(@chosen)
  if free == 0 { return :found(setting.values) }

  // Once the repeated conditions are settled the effects are exact, and no dead end is entered.
  preferred = if (free & @usage.repeated) != 0 { free & @usage.repeated } else { free }
  (if_false, if_true) = setting.split(preferred.trailing_zeros())

  // allow(deep-input): each level settles one of at most 64 conditions
  first_try = @complete(if_false, edit steps_left)
  if first_try is :ruled_out { @complete(if_true, edit steps_left) } else { first_try }
}

data Usage { used: Conditions, repeated: Conditions }

fn usage_in(root: Expression) -> Usage {
  claim result.used == root.mentions()

  match root {
    :condition(condition) => Usage { used: only(condition), repeated: 0 }
    :negation(inner) => usage_in(inner)
    :binary(_, left, right) => {
      a = usage_in(left)
      b = usage_in(right)
      Usage { used: a.used | b.used, repeated: a.repeated | b.repeated | (a.used & b.used) }
    }
  }
}
