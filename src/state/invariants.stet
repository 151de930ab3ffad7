// What holds of every State, and between each State and a later one. rules.stet has each change
// prove these.
part of state

// Nothing that `earlier` had is changed, apart from justifications. Any new report is from a run
// that ended since, and any new justification from an entry that was made since. A build is just as
// it was if it had been signed, or if it has no new decision, run or entry.
pub spec fn State.follows(self, earlier: State) -> Bool {
  (every key: (Name, Name) {
    if earlier.decisions.row(key) is some(row) { @decisions.row(key) == row }
  })
    and every key: (Name, RunNumber) {
      if earlier.runs.row(key) is some(row) { @runs.row(key) == row }
    }
    and every key: EvidenceKey {
      if earlier.evidence.row(key) is some(row) { @evidence.row(key) == row }
    }
    and every key: RepeatKey {
      if earlier.repeats.row(key) is some(row) { @repeats.row(key) == row }
    }
    and every key: (Name, EntryNumber) {
      if earlier.log.row(key) is some(row) { @log.row(key) == row }
    }
    and every key: (Name, RunNumber) {
      if earlier.withdrawals.row(key) is some(row) { @withdrawals.row(key) == row }
    }
    and every build: Name { @run_count(build) >= earlier.run_count(build) }
    and every key: EvidenceKey {
      if @evidence.row(key) is some(number) and earlier.evidence.row(key) is none {
        earlier.run_count(key.0) < number <= @run_count(key.0)
      }
    }
    and every key: RepeatKey {
      if @repeats.row(key) is not none and earlier.repeats.row(key) is none {
        earlier.run_count(key.0) < key.3
      }
    }
    and every key: (Name, Name, Condition) {
      if @justifications.row(key) is some(number) and earlier.justifications.row(key) != number {
        earlier.log.row((key.0, number)) is none and @is_justifying((key.0, number), key.1)
      }
    }
    and every build: Name {
      @change_count(build) >= earlier.change_count(build)
        and if earlier.is_signed(build) or @change_count(build) == earlier.change_count(build) {
          @agrees_on(build, earlier)
        }
    }
}

// The entry is a JUSTIFY's, for one of this decision's conditions.
pub spec fn State.is_justifying(self, entry: (Name, EntryNumber), name: Name) -> Bool {
  @log.row(entry) is some(Entry { action: :justified(decision, ..), .. }) and decision == name
}

// Both have just the same rows for this build.
pub spec fn State.agrees_on(self, build: Name, other: State) -> Bool {
  @signatures.row(build) == other.signatures.row(build)
    and every key: (Name, Name) {
      key.0 != build or @decisions.row(key) == other.decisions.row(key)
    }
    and every key: (Name, RunNumber) { key.0 != build or @runs.row(key) == other.runs.row(key) }
    and every key: EvidenceKey {
      key.0 != build or @evidence.row(key) == other.evidence.row(key)
    }
    and every key: RepeatKey {
      key.0 != build or @repeats.row(key) == other.repeats.row(key)
    }
    and every key: (Name, EntryNumber) { key.0 != build or @log.row(key) == other.log.row(key) }
    and every key: (Name, RunNumber) {
      key.0 != build or @withdrawals.row(key) == other.withdrawals.row(key)
    }
    and every key: (Name, Name, Condition) {
      key.0 != build or @justifications.row(key) == other.justifications.row(key)
    }
}

// No row is about a run that's still to come, and a repeat is later than what it repeats.
pub spec fn State.is_valid(self) -> Bool {
  (every key: EvidenceKey {
    if @evidence.row(key) is some(first) { first <= @run_count(key.0) }
  })
    and every key: RepeatKey {
      if @repeats.row(key) is not none {
        @evidence.row((key.0, key.1, key.2)) is some(first) and first < key.3 <= @run_count(key.0)
      }
    }
    and every key: (Name, RunNumber) {
      if @withdrawals.row(key) is not none { @runs.row(key) is not none }
    }
}

spec fn State.run_count(self, build: Name) -> Int { @runs.count_in(:under(build)) }

spec fn State.change_count(self, build: Name) -> Int {
  @decisions.count_in(:under(build)) + @run_count(build) + @log.count_in(:under(build))
}

pub fn State.new() -> State { State {} }
