// Makes the expressions and reports that several modules' tests try.
import ./expression { Expression, Operator }

pub type Few = Int where 0 <= it < 5
pub type Step = operand(Few, is_negated: Bool) | join(Operator, is_negated: Bool)

// Builds an expression of up to five conditions as a stack machine would, and joins what's left
// with `last`.
pub fn build(steps: [Step], last: Operator) -> Expression {
  var top = Expression.condition(0), stack = List<Expression>()
  for step in steps {
    match step {
      :operand(condition, _) => stack.push(replace(edit top, :condition(condition)))
      :join(operator, _) => if stack.pop() is some(left) { top = :binary(operator, left, top) }
    }

    if step is :operand(_, true) | :join(_, true) { top = :negation(top) }
  }

  while stack.pop() is some(left) { top = :binary(last, left, top) }
  top
}

// An expression such as `c0^c1^c2`.
pub fn chain(count: Size, operator: Str, prefix: Str = "c") -> Text {
  List.filled_by(count, i => "{prefix}{i}").join(operator)
}

// The values and outcome of every report that can be written for three conditions.
pub fn reports_of_three() -> List<(Text, Text)> {
  var reports = List<(Text, Text)>()
  for number in 0..27 {
    values = number.to_radix(3, 3).replace("0", "F").replace("1", "T").replace("2", "-")
    for outcome in ["F", "T"] { reports.push((values, outcome)) }
  }

  reports
}
