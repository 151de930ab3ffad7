// Takes a run out of the evidence.
part of state

pub fn State.withdraw(
  edit self,
  build: Name,
  run: RunNumber,
  reason: Reason,
  stamp: Stamp,
) -> EntryNumber fails Rejection {
  claim succeeds == (not (old self).is_signed(build) and (old self).stands((build, run)))
  claim if succeeds {
    @has_logged(old self, build, result, Entry { action: :withdrew(run, reason), stamp })
  }

  // The run no longer stands by any report, and every other run still stands by all of its own.
  claim if succeeds {
    every key: EvidenceKey {
      every reporter: RunNumber {
        @stands_by(key, reporter)
          == ((old self).stands_by(key, reporter) and (key.0, reporter) != (build, run))
      }
    }
  }

  @check_unsigned(build)
  saved = @runs.get((build, run)) else fail Rejection(:missing, "{build} has no run {run}")
  if saved.verdict is :failed { fail Rejection(:conflict, "run {run} failed") }
  if @is_withdrawn(build, run) { fail Rejection(:conflict, "run {run} is already withdrawn") }

  number = @add_entry(build, :withdrew(run, reason), stamp)
  @withdrawals.insert((build, run), number)
  number
}
