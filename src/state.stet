// The stored data, and the rules that every change to it has to follow.
import server/saved_state
import server/store
import ./decision { Decision }
import ./rejection { Rejection }

pub const max_name_size = 128
const max_decisions_per_build = 100_000

// The name of a build or a decision.
pub type Name = Text where 1 <= it.size <= max_name_size

pub type State {
  // Each decision's source, by build and name. A parsed tree can be too deep for the store.
  decisions: store.Table<(Name, Name), Text> = store.Table(),
}

pub State is store.Tables

pub const database = saved_state.Database<State>.new()

pub State is saved_state.Stored {
  // This runs after every change, and nothing is saved if a rule is broken.
  fn rules(before: State, after: State, edit tx: saved_state.Tx) {
    only_adds = after.decisions.all_old_rows(before.decisions, _ => false)
    tx.guard_rule("nothing that's saved is changed or removed", only_adds)
  }
}

// Uploading the same decision again does nothing, so an upload that was cut off can be repeated.
pub fn State.add_decision(edit self, build: Name, name: Name, uploaded: Decision) fails Rejection {
  if @decisions.get((build, name)) is some(source) {
    saved = parse_saved(source)
    if saved.conditions == uploaded.conditions and saved.expression == uploaded.expression {
      return
    }

    fail Rejection(:conflict, "{name} is already {saved.source}")
  }

  if @decisions.count_under(build) >= max_decisions_per_build {
    fail Rejection(:quota, "a build has at most {max_decisions_per_build} decisions")
  }

  @decisions.insert((build, name), uploaded.source)
}

fn parse_saved(source: Str) -> Decision {
  Decision.parse(source) catch _ { panic("a decision is parsed before it's saved") }
}
