fn parses_alike(source: Str, bracketed: Str) -> Bool {
  Decision.parse(source).expression == Decision.parse(bracketed).expression
}

fn complaint(source: Str) -> Text {
  _ = Decision.parse(source) catch rejection { return rejection.detail }
  "none"
}

test "operators bind as they do in C" {
  expect parses_alike("a || b && c | d ^ e & !f", "a || (b && (c | (d ^ (e & (!f)))))")
  expect parses_alike("!a&b^c|d&&e||f", "(((((!a) & b) ^ c) | d) && e) || f")
  expect parses_alike("a && b && c", "(a && b) && c")
  expect not parses_alike("a && b", "a & b")
}

test "conditions are numbered as they first appear" {
  expect Decision.parse("rv.sense && _b2 || !rv.sense && A").conditions == ["rv.sense", "_b2", "A"]
}

test "a mistake is reported with its column" {
  expect complaint("") == "column 1: expected the name of a condition"
  expect complaint("a && 1") == "column 6: expected the name of a condition"
  expect complaint("a &&& b") == "column 5: expected the name of a condition"
  expect complaint("rate > 60") == "column 6: expected an operator"
  expect complaint("a)") == "column 2: expected an operator"
  expect complaint("(a").starts_with("column 3: expected")
}

test "an expression's size is limited" {
  expect complaint(List.filled_by(64, i => "c{i}").join("|")) == "none"
  expect complaint(List.filled_by(65, i => "c{i}").join("|")).ends_with("over 64 conditions")
  expect complaint("a" + "|a".repeat(255)) == "none"
  expect complaint("a" + "|a".repeat(256)).ends_with("over 256 operands")
  expect complaint("(".repeat(100) + "a" + ")".repeat(100)) == "none"
  expect complaint(each("(", "!").repeat(5000)) == "it's nested too deeply"
}

test "a condition can be inside 1,024 parentheses and negations, and no more" {
  (open, close) = each(("(", ")"), ("!", ""), ("!(", ")"))
  levels = 1024 / open.size
  expect complaint(open.repeat(levels) + "a" + close.repeat(levels)) == "none"
  expect complaint(open.repeat(levels) + "!a" + close.repeat(levels)) == "it's nested too deeply"
}

test "all 256 appearances can be nested to the right, even at the limit on nesting" {
  nested = List.filled_by(256, i => "c{i % 64}").join("&&(") + ")".repeat(255)
  spare = each(0, 1024 - 255)
  expect complaint("(".repeat(spare) + nested + ")".repeat(spare)) == "none"
}

test "any text is either parsed or rejected" (source: Text) { _ = complaint(source) }
