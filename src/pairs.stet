// Finds the pairs of evaluations which show that a condition can change its decision.
part pairs_search

import ./evaluation { Condition, Conditions, Evaluation, includes, max_conditions, only, Value }
import ./expression { Expression, skipped_conditions_are_ignored }

// SPEC.md's rule: the pair differs in the chosen condition and the outcome, and agrees on every
// other condition that both evaluated.
pub spec fn supports(a: Evaluation, b: Evaluation, chosen: Condition) -> Bool {
  a.outcome != b.outcome
    and disagree(a, b, chosen)
    and every other in 0..max_conditions { other == chosen or not disagree(a, b, other) }
}

pub spec fn disagree(a: Evaluation, b: Evaluation, condition: Condition) -> Bool {
  a.value(condition) is not :skipped
    and b.value(condition) is not :skipped
    and a.value(condition) != b.value(condition)
}

pub inline fn disagreements(a: Evaluation, b: Evaluation) -> Conditions {
  a.evaluated & b.evaluated & (a.were_true ^ b.were_true)
}

pub proof fn support_in_bits(a: Evaluation, b: Evaluation, chosen: Condition) {
  claim supports(a, b, chosen) == (a.outcome != b.outcome and disagreements(a, b) == only(chosen))

  prove every condition in 0..max_conditions {
    disagree(a, b, condition) == includes(disagreements(a, b), condition)
  }

  only_member(disagreements(a, b), chosen)
}

proof fn only_member(set: Conditions, chosen: Condition) {
  claim (set == only(chosen))
    == (includes(set, chosen)
      and every other in 0..max_conditions { other == chosen or not includes(set, other) })
}

// A pair supports one condition at most.
pub inline fn supported_condition(a: Evaluation, b: Evaluation) -> Condition? {
  claim every chosen in 0..max_conditions {
    (result == some(chosen)) == supports(a, b, chosen)
  } by {
    support_in_bits(a, b, chosen)
  }

  changed = disagreements(a, b)
  if changed.is_power_of_two() and a.outcome != b.outcome { changed.trailing_zeros() } else { none }
}

// Two positions in a list of evaluations.
pub data Pair { earlier: Size, later: Size }

// Returns a pair for each condition that has one. It's the pair that was completed first, so adding
// evaluations to the end of the list doesn't change it.
pub fn find_pairs(evaluations: [Evaluation]) -> List<Pair?> {
  claim result.size == max_conditions
  claim every chosen in 0..max_conditions {
    match result[chosen] {
      some(pair) => is_first_pair(pair, evaluations, chosen)
      none => has_no_pair(evaluations, evaluations.size, chosen)
    }
  }

  var search = Search { evaluations, found: List.filled(max_conditions, none) }
  search.compare_groups(with_outcome(evaluations, true), with_outcome(evaluations, false))
  prove every j in 0..evaluations.size {
    every i in 0..j { search.has_considered(i, j) and search.has_considered(j, i) }
  }

  search.found
}

// Of all the pairs that support the condition, this one was completed first. If several were
// completed at once, it has the earliest first half.
pub spec fn is_first_pair(pair: Pair, evaluations: [Evaluation], chosen: Condition) -> Bool {
  pair.earlier < pair.later < evaluations.size
    and supports(evaluations[pair.earlier], evaluations[pair.later], chosen)
    and has_no_pair(evaluations, pair.later, chosen)
    and every i in 0..pair.earlier {
      not supports(evaluations[i], evaluations[pair.later], chosen)
    }
}

// No two of the first `searched` evaluations support the condition.
pub spec fn has_no_pair(evaluations: [Evaluation], searched: Int, chosen: Condition) -> Bool {
  every j in 0..min(searched, evaluations.size) {
    every i in 0..j { not supports(evaluations[i], evaluations[j], chosen) }
  }
}

// A condition gets no credit that it hasn't earned. Although a pair may skip different conditions,
// there's one setting of all the others under which the chosen one alone changes the decision.
pub proof fn support_shows_an_effect(
  expression: Expression,
  a: Evaluation,
  b: Evaluation,
  chosen: Condition,
) {
  require expression.produces(a.were_true, a), expression.produces(b.were_true, b)
  require supports(a, b, chosen)

  spec others = a.were_true | b.were_true
  claim expression.holds(others | only(chosen)) != expression.holds(others & ~only(chosen))

  support_in_bits(a, b, chosen)
  (when_true, when_false) = if includes(a.were_true, chosen) { (a, b) } else { (b, a) }
  skipped_conditions_are_ignored(expression, when_true.were_true, others | only(chosen))
  skipped_conditions_are_ignored(expression, when_false.were_true, others & ~only(chosen))
}
