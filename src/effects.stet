// Works out how one condition might affect an expression, when only some of the others are settled.
import ./evaluation { Condition, Conditions, includes, only }
import ./expression { Expression }

// Values for some of a decision's conditions.
pub data Setting { settled: Conditions, values: Conditions }

pub spec fn Setting.allows(self, inputs: Conditions) -> Bool {
  ((inputs ^ @values) & @settled) == 0
}

// Settles one more condition, as false and as true.
pub fn Setting.split(self, condition: Condition) -> (Setting, Setting) {
  claim every inputs: Conditions {
    if @allows(inputs) { result.0.allows(inputs) or result.1.allows(inputs) }
  }

  bit = only(condition)
  settled = @settled | bit
  (Setting { settled, values: @values & ~bit }, Setting { settled, values: @values | bit })
}

// What an expression's value might do when the chosen condition goes from false to true.
pub data Effects { stays_false: Bool, stays_true: Bool, rises: Bool, falls: Bool }

pub fn Effects.may_change(self) -> Bool { @rises or @falls }

pub spec fn Effects.has(self, before: Bool, after: Bool) -> Bool {
  match (before, after) {
    (false, false) => @stays_false
    (true, true) => @stays_true
    (false, true) => @rises
    (true, false) => @falls
  }
}

pub spec fn Effects.is_just(self, before: Bool, after: Bool) -> Bool {
  @stays_false == (not before and not after)
    and @stays_true == (before and after)
    and @rises == (not before and after)
    and @falls == (before and not after)
}

// The result has every effect that's possible. It can have others too if a condition that isn't
// settled appears twice, since each appearance is free to take its own value here.
pub fn possible_effects(root: Expression, chosen: Condition, setting: Setting) -> Effects {
  claim every inputs: Conditions {
    if setting.allows(inputs) {
      result.has(root.holds(inputs & ~only(chosen)), root.holds(inputs | only(chosen)))
    }
  }

  // Once all of the others are settled, it has just the real effect.
  claim if (root.mentions() & ~setting.settled & ~only(chosen)) == 0 {
    result.is_just(
      root.holds(setting.values & ~only(chosen)),
      root.holds(setting.values | only(chosen)),
    )
  }

  match root {
    :condition(condition) if condition == chosen => Effects {
      stays_false: false,
      stays_true: false,
      rises: true,
      falls: false,
    }
    :condition(condition) => {
      is_free = not includes(setting.settled, condition)
      value = includes(setting.values, condition)
      Effects {
        stays_false: is_free or not value,
        stays_true: is_free or value,
        rises: false,
        falls: false,
      }
    }
    :negation(inner) => negated(possible_effects(inner, chosen, setting))
    :binary(operator, left, right) => {
      a = possible_effects(left, chosen, setting)
      b = possible_effects(right, chosen, setting)
      match operator {
        :and_then | :eager_and => both(a, b)
        :or_else | :eager_or => negated(both(negated(a), negated(b)))
        :exclusive_or => just_one(a, b)
      }
    }
  }
}

fn negated(a: Effects) -> Effects {
  Effects { stays_false: a.stays_true, stays_true: a.stays_false, rises: a.falls, falls: a.rises }
}

fn both(a: Effects, b: Effects) -> Effects {
  Effects {
    stays_false: a.stays_false or b.stays_false or are_opposed(a, b),
    stays_true: a.stays_true and b.stays_true,
    rises: (a.rises and (b.rises or b.stays_true)) or (a.stays_true and b.rises),
    falls: (a.falls and (b.falls or b.stays_true)) or (a.stays_true and b.falls),
  }
}

fn just_one(a: Effects, b: Effects) -> Effects {
  Effects {
    stays_false: stay_equal(a, b),
    stays_true: stay_equal(a, negated(b)),
    rises: come_apart(a, b) or come_apart(b, a),
    falls: come_apart(a, negated(b)) or come_apart(negated(b), a),
  }
}

fn are_opposed(a: Effects, b: Effects) -> Bool { (a.rises and b.falls) or (a.falls and b.rises) }

fn stay_equal(a: Effects, b: Effects) -> Bool {
  (a.stays_false and b.stays_false) or (a.stays_true and b.stays_true) or are_opposed(a, negated(b))
}

fn come_apart(steady: Effects, moving: Effects) -> Bool {
  (steady.stays_false and moving.rises) or (steady.stays_true and moving.falls)
}
