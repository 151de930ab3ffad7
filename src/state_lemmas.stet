// What follows from the way that the State changes.
part of state

// A State follows itself and each earlier one, however many changes came between them.
pub proof fn follows_across_changes(first: State, second: State, third: State) {
  claim first.follows(first)
  claim if second.follows(first) and third.follows(second) { third.follows(first) }
}

// A report that was accepted still fits its decision when its run ends.
pub proof fn accepted_reports_still_fit(earlier: State, later: State, build: Name, report: Report) {
  require later.follows(earlier), earlier.could_produce(build, report)
  claim later.could_produce(build, report)
}

// Later runs only add to the end of a decision's evaluations.
pub proof fn evaluations_only_grow(earlier: State, later: State, build: Name, name: Name) {
  require earlier.follows(State()), later.follows(earlier)
  claim earlier.evaluations(build, name).is_prefix_of(later.evaluations(build, name))

  was = earlier.evaluations(build, name)
  now = later.evaluations(build, name)
  starts_alike(later, build, name, was, now, was.size)
}

// Two lists that are oldest first start alike, if the first has the oldest of the second's items.
proof fn starts_alike(
  saved: State,
  build: Name,
  name: Name,
  was: [Evaluation],
  now: [Evaluation],
  count: Int,
) {
  require 0 <= count <= was.size
  require saved.is_oldest_first(build, name, was), saved.is_oldest_first(build, name, now)
  require every a in was { now.has(a) }
  require every a in was {
    every b in now { was.has(b) or saved.is_older(build, name, a, b) }
  }

  claim count <= now.size and every i in 0..count { was[i] == now[i] }

  // If they agree so far, each list's next item is the oldest that's left in both.
  if count > 0 { starts_alike(saved, build, name, was, now, count - 1) }
}
