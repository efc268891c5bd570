// Builds a condition in the spelling that triggers and plans can make the most of.
import ./meaning { View }
import ./queries { Expr, one, zero }
import ./values { Operator }

// Turns `not a <> b` into `a = b`, and so on. It never leaves a bare column, which `one_sided`
// would treat differently from what was written.
pub fn negation(inner: Expr) -> Expr {
  claim every view: View {
    if is_condition(inner, view) { view.answer(result) == view.answer(:negation(inner)) }
  }

  match inner {
    :constant(:bool(truth)) => :constant(:bool(not truth))
    :negation(condition) if condition is not :cell(_) => condition
    :binary(operator, left, right) if opposite(operator) is some(other) =>
      :binary(other, left, right)
    else => :negation(inner)
  }
}

// The resolver has checked the kinds, so this holds wherever it's assumed.
spec fn is_condition(expr: Expr, view: View) -> Bool {
  view.answer(if expr is :negation(inner) { inner } else { expr }) is :bool(_)
}

table opposite(operator: Operator) -> Operator? {
  :equal                              => :unequal
  :unequal                            => :equal
  :at_most                            => :greater
  :greater                            => :at_most
  :at_least                           => :less
  :less                               => :at_least
  :either or :both or :plus or :minus => none
}

pub fn binary(operator: Operator, left: Expr, right: Expr) -> Expr {
  if operator is not :equal | :unequal { return :binary(operator, left, right) }

  equality = one_sided(left, right) else one_sided(right, left) else :binary(:equal, left, right)
  if operator == :equal { equality } else { negation(equality) }
}

// An equality with the lowest or the highest that an expression can be is only reached from one
// side, which spares the rule a check when it moves the other way. A column is left in its
// equality, where an index can serve it.
fn one_sided(expr: Expr, value: Expr) -> Expr? {
  claim if result is some(condition) and value is :constant(:bool(_)) {
    every view: View {
      if is_condition(expr, view) {
        view.answer(condition) == view.answer(:binary(:equal, expr, value))
      }
    }
  }

  match value {
    :constant(:bool(truth)) if expr is not :cell(_) => if truth { expr } else { negation(expr) }
    :constant(:int(0)) if is_count(expr) => :binary(:at_most, expr, zero)
    else => none
  }
}

fn is_count(expr: Expr) -> Bool { expr is :subquery(query) and query.amount == one }
