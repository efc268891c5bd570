test "ints compare and add exactly" (a: Int, b: Int) {
  (left, right) = (Value.int(a), Value.int(b))
  expect Operator.less.apply(left, right) == :bool(a < b)
  expect Operator.at_most.apply(left, right) == :bool(a <= b)
  expect Operator.greater.apply(left, right) == :bool(a > b)
  expect Operator.at_least.apply(left, right) == :bool(a >= b)
  expect Operator.plus.apply(left, right) == :int(i128(a) + b)
  expect Operator.minus.apply(left, right) == :int(i128(a) - b)
}

test "texts compare by their bytes, and false is below true" {
  expect Operator.less.apply(:text("Z"), :text("a")).is_true()
  expect Operator.less.apply(:text("a"), :text("ab")).is_true()
  expect Operator.less.apply(:bool(false), :bool(true)).is_true()
  expect not Operator.less.apply(:bool(true), :bool(true)).is_true()
}

test "an operator takes only the kinds that suit it" {
  expect Operator.less.result_kind(:text, :text) == :bool
  expect Operator.equal.result_kind(:int, :text) is none
  expect Operator.plus.result_kind(:text, :text) is none
  expect Operator.both.result_kind(:int, :int) is none
}

test "a text is shown as a literal" { expect "{Value.text("O'Neil")}" == "'O''Neil'" }
