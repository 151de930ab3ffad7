// Each build's log of what its reviewers did, and the changes that add to it.
part of state

pub const max_reason_size = 500

pub type Reason = Text where 1 <= it.size <= max_reason_size

// Each build's log entries are numbered from 1.
pub type EntryNumber = Int

pub type Action = | withdrew(run: RunNumber, reason: Reason)

// Which reviewer made an entry, and when.
pub data Stamp { reviewer: Text, at: Moment }

pub data Entry { action: Action, stamp: Stamp }

pub fn State.entries_after(
  self,
  build: Name,
  after: EntryNumber,
  limit: Size,
) -> List<(EntryNumber, Entry)> {
  @log.all().under(build).after((build, after)).limit(limit).map(row => (row.key().1, row.value()))
}

fn State.add_entry(edit self, build: Name, action: Action, stamp: Stamp) -> EntryNumber {
  number = @log.count_under(build) + 1
  @log.insert((build, number), Entry { action, stamp })
  number
}

// ## Withdrawing

pub fn State.is_withdrawn(self, build: Name, run: RunNumber) -> Bool {
  @withdrawals.has((build, run))
}

pub fn State.withdraw(
  edit self,
  build: Name,
  run: RunNumber,
  reason: Reason,
  stamp: Stamp,
) -> EntryNumber fails Rejection {
  saved = @runs.get((build, run)) else fail Rejection(:missing, "{build} has no run {run}")
  if saved.verdict is :failed { fail Rejection(:conflict, "run {run} failed") }
  if @is_withdrawn(build, run) { fail Rejection(:conflict, "run {run} is already withdrawn") }

  number = @add_entry(build, :withdrew(run, reason), stamp)
  @withdrawals.insert((build, run), number)
  number
}
