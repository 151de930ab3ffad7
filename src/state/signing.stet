// Closes a build that has no gaps, for good.
part of state

pub fn State.is_signed(self, build: Name) -> Bool { @signatures.has(build) }

pub fn State.check_unsigned(self, build: Name) fails Rejection {
  if @is_signed(build) { fail Rejection(:signed, "{build} has been signed") }
}

pub spec fn State.is_gap(self, build: Name, name: Name, condition: Condition) -> Bool {
  @uploaded(build, name) is some(decision)
    and condition < decision.conditions.size
    and not @is_covered(build, name, condition)
    and @justifications.row((build, name, condition)) is none
}

pub spec fn State.has_no_gaps_in(self, build: Name, name: Name) -> Bool {
  every condition: Condition { not @is_gap(build, name, condition) }
}

spec fn State.has_no_gaps(self, build: Name) -> Bool {
  every name: Name { @has_no_gaps_in(build, name) }
}

// A build that had no gaps in the State that was searched.
pub type GapFree { build: Name, revision: Int, searched: ProofOnly<State> }
  claim @searched.has_no_gaps(@build) and @revision == @searched.change_count(@build)

// This searches the whole build, so it too is done before the change.
pub fn State.check_gap_free(self, build: Name) -> GapFree fails Rejection {
  claim succeeds
    == (not @is_signed(build) and @decisions.count_in(:under(build)) > 0 and @has_no_gaps(build))
  claim if succeeds { result.build == build and identical(result.searched, self) }

  @check_unsigned(build)
  @check_build(build)
  names = @decision_names(build)
  var gaps = 0
  for done, name in names {
    invariant gaps >= 0 and (gaps == 0) == every i in 0..done { @has_no_gaps_in(build, names[i]) }

    gaps += @tally(build, name).gaps()
  }

  if gaps != 0 { fail Rejection(:gaps, "{gaps}") }

  GapFree { build, revision: @revision(build), searched: proof_only(self) }
}

// Every change to a build adds one of these rows.
fn State.revision(self, build: Name) -> Int {
  @decisions.count_under(build) + @runs.count_under(build) + @log.count_under(build)
}

// A run's `rejected=` if it stands, and otherwise 0.
spec fn State.rejected_if_standing(self, key: (Name, RunNumber)) -> Int {
  if @stands(key) and @runs.row(key) is some(run) { run.rejected } else { 0 }
}

spec fn State.rejected_in(self, keys: [(Name, RunNumber)]) -> Int {
  keys.sum(key => @rejected_if_standing(key))
}

// How many reports were rejected in the build's standing runs.
fn State.rejected_reports(self, build: Name) -> Int {
  spec keys = @runs.keys_in(:under(build))
  claim result == @rejected_in(keys)

  var total = 0
  spec var done = 0
  for row in @runs.all().under(build) {
    invariant 0 <= done <= keys.size and total == @rejected_in(keys[..done])
    invariant every at, key in keys { (_rest.rows_left().get(key) is none) == (at < done) }

    prove is_ascending(keys)
    prove keys.has(row.key())
    prove done < keys.size and row.key() == keys[done]
    spec done += 1
    run = row.value()
    if @key_if_standing(row, run) is not none { total += run.rejected }
  }

  total
}

// `known_rejected` is the K of `SIGN build rejected=K`.
pub fn State.sign(edit self, checked: GapFree, known_rejected: Size, stamp: Stamp) -> EntryNumber
    fails Rejection {
  claim if succeeds {
    @is_signed(checked.build)
      and @has_logged(old self, checked.build, result, Entry { action: :signed, stamp })
  }

  // Whatever was saved during the search, a build has no gaps when it's signed.
  claim if succeeds and (old self).follows(checked.searched) { @has_no_gaps(checked.build) }

  // Its standing runs then have just as many rejected reports as the signer knows of.
  spec is_true_sum =
    (old self).rejected_in((old @runs).keys_in(:under(checked.build))) == known_rejected
  claim if succeeds { is_true_sum }
  claim identical(self, State { ..old self, log: @log, signatures: @signatures })
  claim if fails { identical(self, old self) }

  // Nothing else stops a build that's still as it was when it was checked.
  claim if not (old self).is_signed(checked.build)
      and (old self).change_count(checked.build) == checked.revision {
    succeeds == is_true_sum
  }

  GapFree { build, revision, .. } = checked
  @check_unsigned(build)
  if @revision(build) != revision {
    fail Rejection(:conflict, "{build} changed while it was being checked")
  }

  rejected = @rejected_reports(build)
  if rejected != known_rejected { fail Rejection(:rejected, "{rejected}") }

  number = @add_entry(build, :signed, stamp)
  @signatures.insert(build, number)
  number
}
