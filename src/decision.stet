// A decision, and how it's read from text such as `sensed && !(noise || refractory)`.
import scan
import ./evaluation { Condition, max_conditions }
import ./expression { Expression, Operator }
import ./rejection { Rejection }

// Saved decisions are parsed again when they're read, so these limits must never be lowered.
const max_appearances = 256  // of conditions in one expression, counting repeats
const max_nesting = 1_024    // how many `(` and `!` a condition may be inside

const name_bytes = ascii_set_where(c => c is 'a'..='z' | 'A'..='Z' | '0'..='9' | '_' | '.')

pub data Decision {
  source: Text,
  conditions: List<Text>,  // their names, by number
  expression: Expression,
} where conditions.size <= max_conditions

type Parser { input: scan.Scanner, conditions: List<Text> = [], appearances: Int = 0 }

pub fn Decision.parse(source: Str) -> Decision fails Rejection {
  var parser = Parser { input: scan.new(source) }
  root = parser.whole_expression() catch e {
    fail match e {
      scan.ParseError(at) => Rejection(:expression, "column {at.column}: {at.message}")
      TooDeep(_) => Rejection(:expression, "it's nested too deeply")
    }
  }

  Decision { source, conditions: parser.conditions, expression: root }
}

fn Parser.whole_expression(edit self) -> Expression {
  root = @operations(above: 0)
  if @input.skip_to_token() is not none { fail @input.error("expected an operator") }
  root
}

// Reads operands for as long as the operators between them have a precedence over `above`.
fn Parser.operations(edit self, above: Int) -> Expression {
  // Each further call takes a `(` or an operand, so an expression within those limits has room.
  max_depth max_nesting + max_appearances

  var left = @operand()
  while @peek_operator() is some(operator) and operator.precedence > above {
    @input.expect_token(operator.symbol)
    left = :binary(operator, left, @operations(above: operator.precedence))
  }

  left
}

// The table lists `||` and `&&` first, so neither is taken for its first character.
fn Parser.peek_operator(edit self) -> Operator? {
  _ = @input.skip_to_token()
  Operator.all.first_where(operator => @input.rest.starts_with(operator.symbol))
}

fn Parser.operand(edit self) -> Expression {
  max_depth max_nesting + 1

  if @input.eat_token("!") { return :negation(@operand()) }
  if not @input.eat_token("(") { return :condition(@condition()) }

  inner = @operations(above: 0)
  @input.expect_token(")")
  inner
}

fn Parser.condition(edit self) -> Condition {
  if @input.skip_to_token() is not some('a'..='z' | 'A'..='Z' | '_') {
    fail @input.error("expected the name of a condition")
  }

  @appearances += 1
  if @appearances > max_appearances { fail @input.error("over {max_appearances} operands") }

  start = @input.offset()
  name = @input.eat_word(name_bytes)
  number = @conditions.find_where(known => known == name) else @conditions.size
  if number == @conditions.size { @conditions.push(name) }
  Condition.of(number) else fail @input.error_at(start, "over {max_conditions} conditions")
}
