// The rules that every change to the State has to follow.
part of state

pub State is saved_state.Stored {
  // This runs after every change, and nothing is saved if a rule is broken. Each `proved require`
  // is also proved for every command, including any that's added later.
  fn rules(before: State, after: State, edit tx: saved_state.Tx) {
    only_adds = after.decisions.all_old_rows(before.decisions, _ => false)
      and after.runs.all_old_rows(before.runs, _ => false)
      and after.evidence.all_old_rows(before.evidence, _ => false)
      and after.repeats.all_old_rows(before.repeats, _ => false)
      and after.log.all_old_rows(before.log, _ => false)
      and after.withdrawals.all_old_rows(before.withdrawals, _ => false)
      and after.signatures.all_old_rows(before.signatures, _ => false)
    kept_only_adds = tx.keeps_rule("nothing that's saved is changed or removed", only_adds)
    proved require kept_only_adds

    has_passed = after.evidence.all_changes(before.evidence, ((build, _, _), _, row) => {
      row is some(number) and is_new_passing_run(before, after, build, number)
    })

    kept_has_passed =
      tx.keeps_rule("evidence is saved with a passing run of its own build", has_passed)
    proved require kept_has_passed

    is_repeat = after.repeats.all_changes(
      before.repeats,
      ((build, name, reported, number), _, _) => {
        after.evidence.has((build, name, reported))
          and is_new_passing_run(before, after, build, number)
      },
    )

    kept_is_repeat =
      tx.keeps_rule("a repeat is of evidence, and is saved with a passing run", is_repeat)
    proved require kept_is_repeat

    is_logged = after.withdrawals.all_changes(
      before.withdrawals,
      (key, _, row) => is_new_entry(before, after, key.0, row),
    )
      and after.justifications.all_changes(before.justifications, (key, _, row) => {
        is_new_entry(before, after, key.0, row)
          or (row is none and logs_retraction(before, after, key.0, key.1))
      })
      and after.signatures.all_changes(
        before.signatures,
        (build, _, row) => is_new_entry(before, after, build, row),
      )
    kept_is_logged = tx.keeps_rule("what a reviewer does is logged in its own build", is_logged)
    proved require kept_is_logged

    kept_signed = tx.keeps_rule("a signed build never changes", spares_signed_builds(before, after))
    proved require kept_signed

    // A run's reports were checked against earlier States, and no proof follows it from those to
    // this one. So they're checked again here.
    tx.guard_rule("evidence fits its own build's expression", new_evidence_fits(before, after))

    if not tx.skips_proof {
      proved require after.follows(before)
      proved require if before.is_valid() { after.is_valid() }
    }
  }
}

fn is_new_passing_run(before: State, after: State, build: Name, number: RunNumber) -> Bool {
  after.runs.get((build, number))?.verdict == :passed and not before.runs.has((build, number))
}

fn is_new_entry(before: State, after: State, build: Name, row: EntryNumber?) -> Bool {
  row is some(number) and after.log.has((build, number)) and not before.log.has((build, number))
}

fn logs_retraction(before: State, after: State, build: Name, name: Name) -> Bool {
  number = before.log.count_under(build) + 1
  is_new_entry(before, after, build, number)
    and after.log.get((build, number)) is some(Entry { action: :retracted(decision, ..), .. })
    and decision == name
}

fn spares_signed_builds(before: State, after: State) -> Bool {
  after.decisions.all_changes(before.decisions, (key, _, _) => not before.is_signed(key.0))
    and after.runs.all_changes(before.runs, (key, _, _) => not before.is_signed(key.0))
    and after.evidence.all_changes(before.evidence, (key, _, _) => not before.is_signed(key.0))
    and after.repeats.all_changes(before.repeats, (key, _, _) => not before.is_signed(key.0))
    and after.log.all_changes(before.log, (key, _, _) => not before.is_signed(key.0))
    and after.withdrawals.all_changes(
      before.withdrawals,
      (key, _, _) => not before.is_signed(key.0),
    )
    and after.justifications.all_changes(
      before.justifications,
      (key, _, _) => not before.is_signed(key.0),
    )
}

fn new_evidence_fits(before: State, after: State) -> Bool {
  // They're grouped so that each decision is parsed once.
  var added = Map<(Name, Name), List<Evaluation>>()
  _ = after.evidence.all_changes(before.evidence, ((build, name, reported), _, _) => {
    added.get_or_insert((build, name), []).push(reported)
    true
  })

  added.all((key, reported) => {
    root = parse_saved(after.decisions.get(key) else return false).expression
    reported.all(each => root.can_produce(each))
  })
}
