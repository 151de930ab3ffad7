// Boolean expressions, whose operators work as they do in C.
import ./evaluation { Condition, Conditions, Evaluation, includes, only }

// An operator with a higher precedence binds more tightly.
pub table Operator | symbol: Str | precedence: Int {
  or_else          | "||"        | 1
  and_then         | "&&"        | 2
  eager_or         | "|"         | 3
  exclusive_or     | "^"         | 4
  eager_and        | "&"         | 5
}

pub type Expression =
  | condition(Condition)
  | negation(Expression)
  | binary(operator: Operator, left: Expression, right: Expression)

pub fn Operator.skips_right(self, left: Bool) -> Bool {
  match self {
    :or_else => left
    :and_then => not left
    :eager_or | :exclusive_or | :eager_and => false
  }
}

pub fn Operator.apply(self, left: Bool, right: Bool) -> Bool {
  match self {
    :or_else | :eager_or => left or right
    :and_then | :eager_and => left and right
    :exclusive_or => left != right
  }
}

// The expression's value in plain logic, when just the conditions in `inputs` are true.
pub spec fn Expression.holds(self, inputs: Conditions) -> Bool {
  match self {
    :condition(condition) => includes(inputs, condition)
    :negation(inner) => not inner.holds(inputs)
    :binary(:or_else | :eager_or, left, right) => left.holds(inputs) or right.holds(inputs)
    :binary(:and_then | :eager_and, left, right) => left.holds(inputs) and right.holds(inputs)
    :binary(:exclusive_or, left, right) => left.holds(inputs) != right.holds(inputs)
  }
}

pub spec fn Expression.mentions(self) -> Conditions {
  match self {
    :condition(condition) => only(condition)
    :negation(inner) => inner.mentions()
    :binary(_, left, right) => left.mentions() | right.mentions()
  }
}

// The conditions that C evaluates for these inputs.
pub spec fn Expression.reaches(self, inputs: Conditions) -> Conditions {
  match self {
    :condition(condition) => only(condition)
    :negation(inner) => inner.reaches(inputs)
    :binary(:or_else, left, _) if left.holds(inputs) => left.reaches(inputs)
    :binary(:and_then, left, _) if not left.holds(inputs) => left.reaches(inputs)
    :binary(_, left, right) => left.reaches(inputs) | right.reaches(inputs)
  }
}

pub spec fn Expression.produces(self, inputs: Conditions, report: Evaluation) -> Bool {
  report.outcome == @holds(inputs)
    and report.evaluated == @reaches(inputs)
    and report.were_true == (inputs & report.evaluated)
}

// Returns what a rig would report when just the conditions in `inputs` are true.
pub fn Expression.evaluate(self, inputs: Conditions) -> Evaluation {
  claim @produces(inputs, result)

  match self {
    :condition(condition) => Evaluation {
      evaluated: only(condition),
      were_true: inputs & only(condition),
      outcome: includes(inputs, condition),
    }
    :negation(inner) => {
      operand = inner.evaluate(inputs)
      Evaluation { ..operand, outcome: not operand.outcome }
    }
    :binary(operator, left, right) => {
      first = left.evaluate(inputs)
      if operator.skips_right(first.outcome) { return first }

      second = right.evaluate(inputs)
      evaluated = first.evaluated | second.evaluated
      outcome = operator.apply(first.outcome, second.outcome)
      Evaluation { evaluated, were_true: inputs & evaluated, outcome }
    }
  }
}

// Returns false if the report contradicts the expression, in its outcome or in what it skipped.
pub fn Expression.can_produce(self, report: Evaluation) -> Bool {
  claim result == any inputs: Conditions { @produces(inputs, report) }

  prove every inputs: Conditions {
    if @produces(inputs, report) { @produces(report.were_true, report) }
  } by {
    skipped_conditions_are_ignored(self, inputs, report.were_true)
  }

  @evaluate(report.were_true) == report
}

pub proof fn skipped_conditions_are_ignored(
  expression: Expression,
  inputs: Conditions,
  others: Conditions,
) {
  require ((inputs ^ others) & expression.reaches(inputs)) == 0
  claim expression.holds(others) == expression.holds(inputs)
  claim expression.reaches(others) == expression.reaches(inputs)

  match expression {
    :condition(_) => {}
    :negation(inner) => skipped_conditions_are_ignored(inner, inputs, others)
    :binary(operator, left, right) => {
      skipped_conditions_are_ignored(left, inputs, others)
      if not operator.skips_right(left.holds(inputs)) {
        skipped_conditions_are_ignored(right, inputs, others)
      }
    }
  }
}
