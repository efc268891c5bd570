// Builds conditions in the simple forms that triggers and plans can make the most of. Rules are
// compiled with these, so they affect the checks. What's done only for `explain` is in
// tidying.stet.
import ./conditions { answer_on }
import ./meaning { View, holds }
import ./queries { Expr, always, impossible, one, zero }
import ./values { Operator, Value }

// Turns `not a <> b` into `a = b`, and so on. It never leaves a bare column, which `one_sided`
// would treat differently from what was written.
pub fn negation(inner: Expr) -> Expr {
  claim every view: View {
    if is_condition(inner, view) { view.answer(result) == view.answer(:negation(inner)) }
  }

  match inner {
    :constant(:bool(truth)) => :constant(:bool(not truth))
    :negation(condition) if condition is not :cell(_) => condition
    :binary(operator, left, right) if operator.opposite() is some(other) =>
      :binary(other, left, right)
    else => :negation(inner)
  }
}

// The resolver has checked the kinds, so this holds wherever it's assumed.
spec fn is_condition(expr: Expr, view: View) -> Bool {
  view.answer(if expr is :negation(inner) { inner } else { expr }) is :bool(_)
}

pub fn binary(operator: Operator, left: Expr, right: Expr) -> Expr {
  if operator is not :equal | :unequal { return :binary(operator, left, right) }

  equality = one_sided(left, right) else one_sided(right, left) else :binary(:equal, left, right)
  if operator == :equal { equality } else { negation(equality) }
}

// An equality with the lowest or the highest that an expression can be is only reached from one
// side, which spares the rule a check when it moves the other way. A column is left in its
// equality, where an index can serve it.
fn one_sided(expr: Expr, value: Expr) -> Expr? {
  claim if result is some(condition) and value is :constant(:bool(_)) {
    every view: View {
      if is_condition(expr, view) {
        view.answer(condition) == view.answer(:binary(:equal, expr, value))
      }
    }
  }

  match value {
    :constant(:bool(truth)) if expr is not :cell(_) => if truth { expr } else { negation(expr) }
    :constant(:int(0)) if is_count(expr) => :binary(:at_most, expr, zero)
    else => none
  }
}

fn is_count(expr: Expr) -> Bool { expr is :subquery(query) and query.amount == one }

pub fn both(take first: Expr, take second: Expr) -> Expr {
  if first == always or second == impossible { return second }
  if second == always or first == impossible { return first }
  :binary(:both, first, second)
}

pub fn either(take first: Expr, take second: Expr) -> Expr {
  if first == impossible or second == always { return second }
  if second == impossible or first == always { return first }
  :binary(:either, first, second)
}

// Joins conditions by `and`, and leaves out each of their tests that has the same `form` as an
// earlier one.
pub fn all_once(parts: [Expr], form: fn(Expr) -> Expr) -> Expr {
  claim every row: List<Value> {
    if parts.all(part => holds(answer_on(part, row))) { holds(answer_on(result, row)) }
  }

  var all = always, seen = Set<Expr>()
  for part in parts { all = both(all, unseen_part(part, edit seen, form)) }
  all
}

fn unseen_part(condition: Expr, edit seen: Set<Expr>, form: fn(Expr) -> Expr) -> Expr {
  claim every row: List<Value> {
    if holds(answer_on(condition, row)) { holds(answer_on(result, row)) }
  }

  if condition is :binary(:both, left, right) {
    first = unseen_part(left, edit seen, form)
    return both(first, unseen_part(right, edit seen, form))
  }

  if seen.put(form(condition)) { condition } else { always }
}

// Returns whether `false` is one of the parts that `and` joins.
pub fn is_plainly_false(condition: Expr) -> Bool {
  claim every row: List<Value> {
    if result { not holds(answer_on(condition, row)) }
  }

  :binary(:both, left, right) = condition else return condition == impossible
  is_plainly_false(left) or is_plainly_false(right)
}
