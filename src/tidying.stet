// Compiling a rule adds tests to its triggers' filters, and puts literals in place of columns. This
// takes out what would only puzzle a reader, and keeps the meaning. It's only for `explain`, and
// package.stet sees to it that no check depends on it.
import ./conditions { is_within, no_slots, value_on }
import ./queries { Expr, always }
import ./simplify { both, either }

pub fn tidied(filter: Expr) -> Expr { without_repeats(folded(filter)) }

// Replaces each test that no row can affect with its answer.
fn folded(expr: Expr) -> Expr {
  simpler: Expr = match expr {
    :constant(_) | :cell(_) | :subquery(_) | :binary(:plus | :minus, _, _) => return expr
    :binary(:both, left, right) => return both(folded(left), folded(right))
    :binary(:either, left, right) => return either(folded(left), folded(right))
    :binary(:equal, left, right) if left == right => return always
    :binary(operator, left, right) => :binary(operator, folded(left), folded(right))
    :negation(inner) => :negation(folded(inner))
  }

  if is_within(simpler, no_slots) { :constant(value_on(simpler, [])) } else { simpler }
}

// A check's filter has lost its exact repeats. This finds the others, and those inside a test.
fn without_repeats(expr: Expr) -> Expr {
  simplify.all_once([with_tidy_operands(expr)], test => one_way_round(respelled(test)))
}

// Takes the repeats out of the operands of each test that `and` joins.
fn with_tidy_operands(expr: Expr) -> Expr {
  match expr {
    :binary(:both, left, right) =>
      :binary(:both, with_tidy_operands(left), with_tidy_operands(right))
    :binary(operator, left, right) =>
      :binary(operator, without_repeats(left), without_repeats(right))
    :negation(inner) => :negation(without_repeats(inner))
    :constant(_) | :cell(_) | :subquery(_) => expr
  }
}

// Spells a test as the resolver would, such as `a > b` for `not a <= b`.
fn respelled(test: Expr) -> Expr {
  match test {
    :binary(operator, left, right) => simplify.binary(operator, respelled(left), respelled(right))
    :negation(inner) => simplify.negation(respelled(inner))
    :constant(_) | :cell(_) | :subquery(_) => test
  }
}

// Gives the same answer for `a < b` and `b > a`.
fn one_way_round(test: Expr) -> Expr {
  :binary(operator, left, right) = test else return test
  mirrored = Expr.binary(operator.mirror() else return test, right, left)
  if "{mirrored}" < "{test}" { mirrored } else { test }
}
