import ./conditions { value_on }
import ./draws { Draws }
import ./fixtures { parse, rule_of, tables_with }
import ./resolver { Scope }
import ./syntax { Term }

fn Term.has_column(self) -> Bool {
  match @form {
    :literal(_) => false
    :binary(_, left, right) => left.has_column() or right.has_column()
    :negation(inner) => inner.has_column()
    :column(_, _) | :exists(_) | :total(_) => true
  }
}

fn Term.has_literal_test(self) -> Bool {
  match @form {
    :binary(:plus | :minus, _, _) => false
    :binary(_, left, right) =>
      not @has_column() or left.has_literal_test() or right.has_literal_test()
    :negation(inner) => not @has_column() or inner.has_literal_test()
    else => false
  }
}

// Writes a test so that `a > b` and `b < a` come out the same.
fn one_way(test: Expr) -> Text {
  :binary(operator, left, right) = test else return "{test}"
  (first, second) = ("({left})", "({right})")
  match operator {
    :greater => "{second} < {first}"
    :at_least => "{second} <= {first}"
    :equal | :unequal if second < first => "{second} {operator.symbol} {first}"
    else => "{first} {operator.symbol} {second}"
  }
}

fn repeats_a_test(expr: Expr) -> Bool {
  tests = expr.conjuncts().map(one_way)
  Set.of(tests).size < tests.size or match expr {
    :binary(_, left, right) => repeats_a_test(left) or repeats_a_test(right)
    :negation(inner) => repeats_a_test(inner)
    else => false
  }
}

// Each line is read back as a user would read it, and tried on records.
test "an `only if` says which rows fire a check, with no literal or repeated test" (seed: u32) {
  var draw = Draws(seed)
  state = draw.state()
  tables = tables_with(draw.shapes, state)
  for _ in 0..20 {
    rule = rule_of(draw.rule().select(), tables)
    for check in rule.checks {
      (source, lines) = (check.trigger.source, check_lines(check))
      only_if = lines.first_where(line => line.starts_with("  only if"))?.cut_text(" row has ").1
      printed: Text = if lines.is_empty() { "false" } else { only_if else "true" }
      :select(select) = parse("select * from {source} where {printed};") else panic("it's a select")
      condition = Scope(tables).row_query(select).condition
      is_cluttered = only_if is not none
        and select.condition is some(term)
        and (not term.has_column() or term.has_literal_test() or repeats_a_test(condition))
      expect (rule.text, printed, is_cluttered) == (rule.text, printed, false)
      for _, row in tables[source.table].rows {
        expect (rule.text, printed, value_on(condition, row))
          == (rule.text, printed, value_on(check.trigger.filter, row))
      }
    }
  }
}
