// The stored data. Its parts have, in this order, what uploaders and rigs add to it, what reviewers
// do to it, and the rules that every change has to follow.
part state/decisions, state/runs, state/evidence
part state/log, state/withdrawing, state/recalling, state/justifying, state/signing
part state/rules, state/invariants, state/lemmas

import server/saved_state
import server/store
import ./decision { Decision }
import ./evaluation { Condition, Conditions, Evaluation }
import ./findings { covers, Tally }
import ./pairs { find_pairs, is_first_pair, Pair, supports }
import ./open_run { OpenRun, Report }
import ./rejection { Rejection }

pub const max_name_size = 128

// The name of a build, a decision or a test.
pub type Name = Text where 1 <= it.size <= max_name_size

// Each build's runs are numbered from 1, in the order in which they ended.
pub type RunNumber = Int

pub type Verdict = passed | failed

pub data Run {
  test: Name,
  rig: Text,
  verdict: Verdict,
  ended: Moment,
  accepted: Int,  // how many reports
  rejected: Int,
}

pub type EvidenceKey = (Name, Name, Evaluation)

type RepeatKey = (Name, Name, Evaluation, RunNumber)

data Repeat {}  // Its key says everything.

pub type State {
  // Each decision's source, by build and name. A parsed tree can be too deep for the store.
  decisions: store.Table<(Name, Name), Text> = store.Table(),
  runs: store.Table<(Name, RunNumber), Run> = store.Table(),
  // The first passing run that reported each evaluation, by build and decision.
  evidence: store.Table<(Name, Name, Evaluation), RunNumber> = store.Table(),
  // Each later passing run that reported it. These are kept apart so that reruns don't slow a
  // query. Runs that were saved before this table existed aren't in it.
  repeats: store.Table<(Name, Name, Evaluation, RunNumber), Repeat> = store.Table(),
  log: store.Table<(Name, EntryNumber), Entry> = store.Table(),
  // The entry that withdrew a run. That run's reports are kept, and are passed over when read.
  withdrawals: store.Table<(Name, RunNumber), EntryNumber> = store.Table(),
  // The latest entry that justified a condition, by build and decision. Retracting removes the row.
  justifications: store.Table<(Name, Name, Condition), EntryNumber> = store.Table(),
  // The entry that signed a build.
  signatures: store.Table<Name, EntryNumber> = store.Table(),
}

pub State is store.Tables

pub const database = saved_state.Database<State>.new()
