// What can be told about a condition from only some of its rows, without reading any table.
import ./queries { Expr, always, impossible }
import ./values { Value }

// The slots from `first` up to, but not including, `end`.
pub data Slots { first: Int, end: Int }

pub const no_slots = Slots { first: 0, end: 0 }

pub fn only_slot(slot: Size) -> Slots { Slots { first: slot, end: slot + 1 } }

// Returns whether the rows in these slots are all that the expression reads.
pub fn is_within(expr: Expr, slots: Slots) -> Bool {
  match expr {
    :constant(_) => true
    :cell(cell) => slots.first <= cell.slot < slots.end
    :binary(_, left, right) => is_within(left, slots) and is_within(right, slots)
    :negation(inner) => is_within(inner, slots)
    :subquery(_) => false
  }
}

// Evaluates an expression that reads no other row than this one.
pub fn value_on(expr: Expr, row: [Value]) -> Value {
  match expr {
    :constant(value) => value
    :cell(cell) => row[cell.position]
    :binary(operator, left, right) => operator.apply(value_on(left, row), value_on(right, row))
    :negation(inner) => :bool(not value_on(inner, row).is_true())
    :subquery(_) => panic("a subquery reads other rows")
  }
}

// Returns a condition within `slots` that holds whenever `condition` has the value `truth`.
pub fn implied(condition: Expr, truth: Bool, slots: Slots) -> Expr {
  if is_within(condition, no_slots) {
    return if value_on(condition, []).is_true() == truth { always } else { impossible }
  }

  if is_within(condition, slots) {
    return if truth { condition } else { :negation(condition) }
  }

  match condition {
    :negation(inner) => implied(inner, not truth, slots)
    :binary(operator, left, right) if operator is :both | :either => {
      (first, second) = (implied(left, truth, slots), implied(right, truth, slots))
      if (operator == :both) == truth { both(first, second) } else { either(first, second) }
    }
    :subquery(query) if truth => implied(query.condition, true, slots)
    else => always
  }
}

pub fn both(take first: Expr, take second: Expr) -> Expr {
  if first == always or second == impossible { return second }
  if second == always or first == impossible { return first }
  :binary(:both, first, second)
}

fn either(take first: Expr, take second: Expr) -> Expr {
  if first == impossible or second == always { return second }
  if second == impossible or first == always { return first }
  :binary(:either, first, second)
}
