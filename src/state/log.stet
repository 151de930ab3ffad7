// Each build's log of what its reviewers did.
part of state

pub const max_reason_chars = 500

pub type Reason = Text where 1 <= it.char_count() <= max_reason_chars

// Each build's log entries are numbered from 1.
pub type EntryNumber = Int

pub type Action =
  | withdrew(run: RunNumber, reason: Reason)
  | justified(decision: Name, condition: Text, reason: Reason)
  | signed
  | retracted(decision: Name, condition: Text, reason: Reason)

// Which reviewer made an entry, and when.
pub data Stamp { reviewer: Text, at: Moment }

pub data Entry { action: Action, stamp: Stamp }

pub fn State.entries_after(
  self,
  build: Name,
  after: EntryNumber,
  limit: Size,
) -> List<(EntryNumber, Entry)> {
  @log.all().under(build).after((build, after)).limit(limit).map(row => (row.key().1, row.value()))
}

fn State.add_entry(edit self, build: Name, action: Action, stamp: Stamp) -> EntryNumber {
  number = @log.count_under(build) + 1
  @log.insert((build, number), Entry { action, stamp })
  number
}

// The build's log has gained just this entry, at its end, and no other build has changed at all.
spec fn State.has_logged(
  self,
  earlier: State,
  build: Name,
  number: EntryNumber,
  entry: Entry,
) -> Bool {
  number == earlier.log.count_in(:under(build)) + 1
    and @log.row((build, number)) == entry
    and @log.differs_only_at(earlier.log, (build, number))
    and every other: Name { other == build or @agrees_on(other, earlier) }
}
