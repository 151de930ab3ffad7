// Records why a condition needs no pair, and retracts such a justification.
part of state

// A condition that had no pair when its decision had this many reports.
pub type Uncovered { build: Name, name: Name, condition: Condition, label: Text, reports: Int }

// The search can take seconds, so it's done before the change, where it holds up no rig.
pub fn State.check_uncovered(self, build: Name, name: Name, label: Str) -> Uncovered
    fails Rejection {
  claim if succeeds {
    (result.build, result.name) == (build, name)
      and @uploaded(build, name) is some(decision)
      and decision.conditions.get(result.condition) == result.label
      and result.label == label
      and not @is_covered(build, name, result.condition)
  }

  @check_unsigned(build)
  condition = @find_condition(build, name, label)
  if find_pairs(@evaluations(build, name))[condition] is not none {
    fail Rejection(:conflict, "{label} is covered")
  }

  Uncovered { build, name, condition, label, reports: @report_count(build, name) }
}

fn State.find_condition(self, build: Name, name: Name, label: Str) -> Condition fails Rejection {
  claim succeeds == (@uploaded(build, name) is some(decision) and decision.conditions.has(label))
  claim if succeeds {
    @uploaded(build, name) is some(decision) and decision.conditions.get(result) == label
  }

  @decision(build, name).conditions.find_where(known => known == label)
    else fail Rejection(:missing, "{name} has no condition {label}")
}

fn State.report_count(self, build: Name, name: Name) -> Int {
  @evidence.count_under((build, name)) + @repeats.count_under((build, name))
}

pub fn State.justify(edit self, checked: Uncovered, reason: Reason, stamp: Stamp) -> EntryNumber
    fails Rejection {
  claim if succeeds {
    action = Action.justified(checked.name, checked.label, reason)
    @has_logged(old self, checked.build, result, Entry { action, stamp })
      and @justifications.row((checked.build, checked.name, checked.condition)) == result
      and @justifications.differs_only_at(
        old @justifications,
        (checked.build, checked.name, checked.condition),
      )
  }

  Uncovered { build, name, condition, label, reports } = checked
  @check_unsigned(build)

  // Only a new report can have covered it since. Even a repeat can, if it follows a withdrawal.
  if @report_count(build, name) != reports { _ = @check_uncovered(build, name, label) }

  number = @add_entry(build, :justified(name, label, reason), stamp)
  @justifications.put((build, name, condition), number)
  number
}

// It doesn't matter whether the condition is covered, so this needs no search.
pub fn State.retract(
  edit self,
  build: Name,
  name: Name,
  label: Str,
  reason: Reason,
  stamp: Stamp,
) -> EntryNumber fails Rejection {
  // It's accepted exactly if that condition of an unsigned build has a justification, which is then
  // the only one to go.
  claim if not (old self).is_signed(build)
      and (old self).find_condition(build, name, label) returns condition
      and (old @justifications).row((build, name, condition)) is not none {
    succeeds
      and @justifications.row((build, name, condition)) is none
      and @justifications.differs_only_at(old @justifications, (build, name, condition))
      and @has_logged(old self, build, result, Entry {
        action: :retracted(name, label, reason),
        stamp,
      })
  } else {
    fails and identical(self, old self)
  }

  claim identical(self, State { ..old self, log: @log, justifications: @justifications })

  @check_unsigned(build)
  key = (build, name, @find_condition(build, name, label))
  if not @justifications.has(key) { fail Rejection(:conflict, "{label} has no justification") }

  @justifications.remove(key)
  @add_entry(build, :retracted(name, label, reason), stamp)
}

// Returns the conditions that have a justification, whether or not they've been covered since.
pub fn State.justified(self, build: Name, name: Name) -> List<Condition> {
  claim every condition: Condition {
    result.has(condition) == (@justifications.row((build, name, condition)) is not none)
  }

  @justifications.keys_in(:under((build, name))).map(key => key.2)
}

// Returns who last justified a condition, and why.
pub fn State.justification(self, build: Name, name: Name, condition: Condition) -> (Text, Reason)? {
  number = try @justifications.get((build, name, condition))
  some(Entry { action: :justified(_, _, reason), stamp }) =
    @log.get((build, number)) else panic("a justification is saved along with its entry")
  (stamp.reviewer, reason)
}
