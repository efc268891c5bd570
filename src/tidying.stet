// Compiling a rule adds tests to its triggers' filters, and puts literals in place of columns. This
// takes out what would only puzzle a reader, and keeps the meaning. It's only for `explain`, and
// package.stet sees to it that no check depends on it.
import ./conditions { is_within, no_slots, value_on }
import ./queries { Expr, always }
import ./simplify { both, either }

pub fn tidied(filter: Expr) -> Expr { without_repeats(folded(filter)) }

// Replaces each test that no row can affect with its answer.
fn folded(expr: Expr) -> Expr {
  simpler: Expr = match expr {
    :constant(_) | :cell(_) | :subquery(_) | :binary(:plus | :minus, _, _) => return expr
    :binary(:both, left, right) => return both(folded(left), folded(right))
    :binary(:either, left, right) => return either(folded(left), folded(right))
    :binary(:equal, left, right) if left == right => return always
    :binary(operator, left, right) => :binary(operator, folded(left), folded(right))
    :negation(inner) => :negation(folded(inner))
  }

  if is_within(simpler, no_slots) { :constant(value_on(simpler, [])) } else { simpler }
}

fn without_repeats(expr: Expr) -> Expr {
  var seen = Set<Expr>()
  unseen_part(expr, edit seen)
}

// `seen` has the earlier tests of the same `and`.
fn unseen_part(expr: Expr, edit seen: Set<Expr>) -> Expr {
  test: Expr = match expr {
    :binary(:both, left, right) => {
      first = unseen_part(left, edit seen)
      return both(first, unseen_part(right, edit seen))
    }
    :binary(operator, left, right) =>
      :binary(operator, without_repeats(left), without_repeats(right))
    :negation(inner) => :negation(without_repeats(inner))
    :constant(_) | :cell(_) | :subquery(_) => expr
  }

  plain = respelled(test)
  if seen.has(mirrored(plain)) or not seen.put(plain) { always } else { test }
}

// Spells a test as the resolver would, such as `a > b` for `not a <= b`.
fn respelled(test: Expr) -> Expr {
  match test {
    :binary(operator, left, right) => simplify.binary(operator, respelled(left), respelled(right))
    :negation(inner) => simplify.negation(respelled(inner))
    :constant(_) | :cell(_) | :subquery(_) => test
  }
}

fn mirrored(test: Expr) -> Expr {
  if test is :binary(operator, left, right) and operator.mirror() is some(other) {
    :binary(other, right, left)
  } else {
    test
  }
}
