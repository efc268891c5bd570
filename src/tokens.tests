fn literal(script: Str) -> Value? {
  var tokens = Tokens(script)
  tokens.eat_literal()
}

test "a value that was shown reads back" (number: Int, text: Text, truth: Bool) {
  for value in [Value.int(number), :text(text), :bool(truth)] { expect literal("{value}") == value }
}

test "a broken literal is a mistake" {
  expect literal("-9223372036854775808") == :int(Int.min_value())
  expect literal("9223372036854775808") fails Mistake { at: 0, .. }
  expect literal("  'it''s") fails Mistake { at: 2, .. }
  expect literal("-x") is none
}

test "keywords are whole words in any case, and comments are skipped" {
  var tokens = Tokens("-- note\nSELECT Selected, b left")
  expect tokens.eat("select")
  expect not tokens.eat("select")
  expect tokens.list((edit rest) => rest.name().text) == ["selected", "b"]
  expect tokens.name() fails Mistake { message: "expected a name, and `left` is reserved", .. }
}
