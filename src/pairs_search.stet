// The search behind `find_pairs`. It splits the evaluations into groups by their values, so that it
// can rule out two whole groups at once.
part of pairs

const small_group = 8  // Splitting a group of this size would cost more than it saves.

// `found` has the first pair so far for each condition.
type Search { evaluations: [Evaluation], found: List<Pair?> }
  claim @found.size == max_conditions
  claim every chosen in 0..max_conditions {
    if @found[chosen] is some(pair) {
      pair.earlier < pair.later < @evaluations.size
        and supports(@evaluations[pair.earlier], @evaluations[pair.later], chosen)
    }
  }

// If these two support a condition, it has that pair or one that precedes it.
spec fn Search.has_considered(self, i: Size, j: Size) -> Bool {
  i < @evaluations.size
    and j < @evaluations.size
    and if supported_condition(@evaluations[i], @evaluations[j]) is some(chosen) {
      @found[chosen] is some(best) and not Pair.of(i, j).precedes(best)
    }
}

spec fn Search.has_considered_all(self, left: [Size], right: [Size]) -> Bool {
  every i in left {
    every j in right { @has_considered(i, j) }
  }
}

spec fn Search.improves_on(self, earlier: Search) -> Bool {
  identical(@evaluations, earlier.evaluations) and every chosen in 0..max_conditions {
    if earlier.found[chosen] is some(was) {
      @found[chosen] is some(best) and not was.precedes(best)
    }
  }
}

// Considers each pair that has one half in each group. A group is a list of positions: `left` of
// evaluations whose outcome was true, and `right` of those whose outcome was false.
fn Search.compare_groups(edit self, left: [Size], right: [Size]) {
  proved require every i in left { i < @evaluations.size and @evaluations[i].outcome }
  proved require every j in right { j < @evaluations.size and not @evaluations[j].outcome }
  claim @improves_on(old self)
  claim @has_considered_all(left, right)

  if min(left.size, right.size) <= small_group { return @compare_each(left, right) }

  condition = match contrast(summarize(@evaluations, left), summarize(@evaluations, right)) {
    :too_different => return
    :all_alike => return @compare_first(left, right)
    :varies_in(varying) => varying
  }

  left_parts = split(@evaluations, left, condition)
  right_parts = split(@evaluations, right, condition)
  for l, left_part in left_parts {
    invariant every done in 0..l { @has_considered_all(left_parts[done], right) }

    for r, right_part in right_parts {
      invariant every done in 0..l { @has_considered_all(left_parts[done], right) }
      invariant every done in 0..r { @has_considered_all(left_part, right_parts[done]) }

      // allow(may-not-terminate): each level decides one of at most 64 conditions
      @compare_groups(left_part, right_part)
    }
  }
}

fn Search.compare_each(edit self, left: [Size], right: [Size]) {
  proved require every i in left { i < @evaluations.size }
  proved require every j in right { j < @evaluations.size }
  claim @improves_on(old self)
  claim @has_considered_all(left, right)

  for i in left {
    for j in right { @compare(i, j) }
  }
}

// If all of the pairs support the same condition, or none does, only the first can matter.
fn Search.compare_first(edit self, left: [Size], right: [Size]) {
  proved require every i in left { i < @evaluations.size }
  proved require every j in right { j < @evaluations.size }
  proved require left.min() is some(first_left)
    and right.min() is some(first_right)
    and every i in left {
      every j in right {
        supported_condition(@evaluations[i], @evaluations[j])
          == supported_condition(@evaluations[first_left], @evaluations[first_right])
      }
    }

  claim @improves_on(old self)
  claim @has_considered_all(left, right)

  (some(i), some(j)) = (left.min(), right.min()) else panic("neither group is empty")
  @compare(i, j)
}

fn Search.compare(edit self, i: Size, j: Size) {
  proved require i < @evaluations.size and j < @evaluations.size
  claim @improves_on(old self) and @has_considered(i, j)

  condition = supported_condition(@evaluations[i], @evaluations[j]) else return
  pair = Pair.of(i, j)
  if @found[condition] is some(best) and not pair.precedes(best) { return }
  @found[condition] = pair
}

fn Pair.of(i: Size, j: Size) -> Pair { Pair { earlier: min(i, j), later: max(i, j) } }

fn Pair.precedes(self, other: Pair) -> Bool { (@later, @earlier) < (other.later, other.earlier) }

fn with_outcome(evaluations: [Evaluation], outcome: Bool) -> List<Size> {
  claim every at in result { at < evaluations.size and evaluations[at].outcome == outcome }
  claim every at, each in evaluations {
    if each.outcome == outcome { result.has(at) }
  }

  var group = List<Size>()
  for at, each in evaluations {
    if each.outcome == outcome { group.push(at) }
  }

  group
}

fn split(evaluations: [Evaluation], group: [Size], condition: Condition) -> List<List<Size>> {
  proved require every at in group { at < evaluations.size }
  claim every at in group {
    any part in result { part.has(at) }
  }

  claim every part in result {
    every at in part { group.has(at) }
  }

  Value.all.map(value => group.filter(at => evaluations[at].value(condition) == value))
}

// The conditions that are true, or false, in all of a group's evaluations or in any of them.
data Summary {
  all_true: Conditions,
  all_false: Conditions,
  any_true: Conditions,
  any_false: Conditions,
}

fn summarize(evaluations: [Evaluation], group: [Size]) -> Summary {
  proved require every at in group { at < evaluations.size }
  claim every at in group { result.describes(evaluations[at]) }

  var summary = Summary { all_true: ~u64(0), all_false: ~u64(0), any_true: 0, any_false: 0 }
  for at in group {
    Evaluation { evaluated, were_true, .. } = evaluations[at]
    summary.all_true &= evaluated & were_true
    summary.all_false &= evaluated & ~were_true
    summary.any_true |= evaluated & were_true
    summary.any_false |= evaluated & ~were_true
  }

  summary
}

spec fn Summary.describes(self, member: Evaluation) -> Bool {
  trues = member.evaluated & member.were_true
  falses = member.evaluated & ~member.were_true
  (@all_true & ~trues) == 0
    and (@all_false & ~falses) == 0
    and (trues & ~@any_true) == 0
    and (falses & ~@any_false) == 0
}

// How the pairs that have one half in each of two groups disagree.
type Contrast =
  | too_different  // Each disagrees on two conditions or more.
  | all_alike      // They all disagree on the same conditions.
  | varies_in(Condition)

fn contrast(left: Summary, right: Summary) -> Contrast {
  claim every a: Evaluation {
    every b: Evaluation {
      if left.describes(a) and right.describes(b) {
        match result {
          :too_different => supported_condition(a, b) is none
          :all_alike => disagreements(a, b) == always_opposed(left, right)
          :varies_in(_) => true
        }
      }
    }
  }

  certain = always_opposed(left, right)
  prove every changed: Conditions {
    if changed.is_power_of_two() and (certain & ~changed) == 0 {
      certain == 0 or certain == changed
    }
  } by bits

  if certain != 0 and not certain.is_power_of_two() { return :too_different }

  possible = (left.any_true & right.any_false) | (left.any_false & right.any_true)
  varying = possible & ~certain
  prove every a: Evaluation {
    every b: Evaluation {
      if varying == 0 and left.describes(a) and right.describes(b) {
        disagreements(a, b) == certain
      }
    }
  } by bits

  if varying == 0 { :all_alike } else { :varies_in(varying.trailing_zeros()) }
}

fn always_opposed(left: Summary, right: Summary) -> Conditions {
  (left.all_true & right.all_false) | (left.all_false & right.all_true)
}
