// What follows from the way that the State changes.
part of state

// A State follows itself and each earlier one, however many changes came between them.
pub proof fn follows_across_changes(first: State, second: State, third: State) {
  claim first.follows(first)
  claim if second.follows(first) and third.follows(second) { third.follows(first) }
}

// A report that was accepted still fits its decision when its run ends.
pub proof fn accepted_reports_still_fit(earlier: State, later: State, build: Name, report: Report) {
  require later.follows(earlier), earlier.could_produce(build, report)
  claim later.could_produce(build, report)
}

// Once a condition's justification is gone, any that it has later is from a newer JUSTIFY.
pub proof fn retraction_lasts(retracted: State, later: State, key: (Name, Name, Condition)) {
  require later.follows(retracted), retracted.justifications.row(key) is none
  claim if later.justifications.row(key) is some(number) {
    retracted.log.row((key.0, number)) is none and later.is_justifying((key.0, number), key.1)
  }
}

pub proof fn new_state_is_valid() { claim State().is_valid() }

// The run that `earlier` cites for this evaluation hasn't been withdrawn since.
pub spec fn State.upholds(self, earlier: State, key: EvidenceKey) -> Bool {
  every run: RunNumber {
    if earlier.cites(key, run) { @withdrawals.row((key.0, run)) is none }
  }
}

// A run is cited until it's withdrawn.
pub proof fn citation_stays(earlier: State, later: State, key: EvidenceKey) {
  require earlier.is_valid(), later.follows(earlier), later.upholds(earlier, key)
  claim every run: RunNumber {
    if earlier.cites(key, run) { later.cites(key, run) }
  }
}

// New runs come last, and a withdrawal only makes evaluations younger. So nothing moves ahead of
// one whose run still stands.
proof fn nothing_overtakes(
  earlier: State,
  later: State,
  build: Name,
  name: Name,
  kept: Evaluation,
) {
  require earlier.is_valid(), later.follows(earlier), later.upholds(earlier, (build, name, kept))
  require any run: RunNumber { earlier.cites((build, name, kept), run) }
  claim later.has_evidence(build, Report { decision: name, evaluation: kept })
  claim every other: Evaluation {
    if later.is_older(build, name, other, kept) {
      other != kept
        and earlier.has_evidence(build, Report { decision: name, evaluation: other })
        and not earlier.is_older(build, name, kept, other)
    }
  }
}

// `now` still has `was[at]`, and has nothing ahead of it that wasn't ahead of it before.
pub spec fn keeps_place(was: [Evaluation], now: [Evaluation], at: Int) -> Bool {
  0 <= at < was.size and now.has(was[at]) and every j in 0..now.size {
    every i in 0..j {
      if now[j] == was[at] {
        any k in 0..at { was[k] == now[i] }
      }
    }
  }
}

pub proof fn evaluation_keeps_place(
  earlier: State,
  later: State,
  build: Name,
  name: Name,
  at: Size,
) {
  require earlier.is_valid(), later.is_valid(), later.follows(earlier)
  claim if earlier.evaluations(build, name).get(at) is some(kept)
      and later.upholds(earlier, (build, name, kept)) {
    keeps_place(earlier.evaluations(build, name), later.evaluations(build, name), at)
  }

  was = earlier.evaluations(build, name)
  if was.get(at) is some(kept) and later.upholds(earlier, (build, name, kept)) {
    nothing_overtakes(earlier, later, build, name, kept)
  }
}

// A condition's first pair is still its first, if both halves keep their places.
pub proof fn first_pair_stays(was: [Evaluation], now: [Evaluation], chosen: Condition) {
  claim every first: Pair {
    if is_first_pair(first, was, chosen)
        and keeps_place(was, now, first.earlier)
        and keeps_place(was, now, first.later) {
      covers(now, chosen) and every pair: Pair {
        if is_first_pair(pair, now, chosen) {
          now[pair.earlier] == was[first.earlier] and now[pair.later] == was[first.later]
        }
      }
    }
  } by {
    if now.find(was[first.earlier]) is some(i) and now.find(was[first.later]) is some(j) {
      prove i < j
      prove every pair: Pair {
        if is_first_pair(pair, now, chosen) { pair.later == j }
      }
    }
  }
}
