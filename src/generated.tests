// Expressions of up to five conditions, for tests with generated inputs.
import ./expression { Expression, Operator }

pub type Few = Int where 0 <= it < 5
pub type Step = operand(Few, is_negated: Bool) | join(Operator, is_negated: Bool)

// Builds an expression as a stack machine would, and joins what's left with `last`.
pub fn build(steps: [Step], last: Operator) -> Expression {
  var top = Expression.condition(0), stack = List<Expression>()
  for step in steps {
    match step {
      :operand(condition, _) => stack.push(replace(edit top, :condition(condition)))
      :join(operator, _) => if stack.pop() is some(left) { top = :binary(operator, left, top) }
    }

    if step is :operand(_, true) | :join(_, true) { top = :negation(top) }
  }

  while stack.pop() is some(left) { top = :binary(last, left, top) }
  top
}
