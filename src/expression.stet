// Boolean expressions, whose operators work as they do in C.

pub const max_conditions = 64

// A decision's conditions are numbered in the order in which they first appear.
pub type Condition = Int where 0 <= it < max_conditions

// An operator with a higher precedence binds more tightly.
pub table Operator | symbol: Str | precedence: Int {
  or_else          | "||"        | 1
  and_then         | "&&"        | 2
  eager_or         | "|"         | 3
  exclusive_or     | "^"         | 4
  eager_and        | "&"         | 5
}

pub type Expression =
  | condition(Condition)
  | negation(Expression)
  | binary(operator: Operator, left: Expression, right: Expression)
