// What can be told about a condition from only some of its rows, without reading any table.
import ./batches { Change }
import ./meaning {
  Answer, Bindings, View, agree_below, applied, bind, bound, column_of, exact, height, holds,
  query_height, rows_of, total_from, total_over, values_of,
}
import ./queries { Cell, Expr, Query, always, impossible }
import ./simplify { both, either }
import ./values { Value }

part proofs/conditions

// The slots from `first` up to, but not including, `end`.
pub data Slots { first: Int, end: Int }

pub const no_slots = Slots { first: 0, end: 0 }

pub fn only_slot(slot: Size) -> Slots { Slots { first: slot, end: slot + 1 } }

// The slots of a query and of those around it.
pub fn slots_in_scope(query: Query) -> Slots { Slots { first: 0, end: query.end_slot() } }

// Returns whether the rows in these slots are all that the expression reads.
pub fn is_within(expr: Expr, slots: Slots) -> Bool {
  match expr {
    :constant(_) => true
    :cell(cell) => slots.first <= cell.slot < slots.end
    :binary(_, left, right) => is_within(left, slots) and is_within(right, slots)
    :negation(inner) => is_within(inner, slots)
    :subquery(_) => false
  }
}

// Evaluates an expression that reads no other row than this one.
pub fn value_on(expr: Expr, row: [Value]) -> Value {
  claim exact(result) == answer_on(expr, row)

  match expr {
    :constant(value) => value
    :cell(cell) => row[cell.position]
    :binary(operator, left, right) => operator.apply(value_on(left, row), value_on(right, row))
    :negation(inner) => :bool(not value_on(inner, row).is_true())
    :subquery(_) => panic("a subquery reads other rows")
  }
}

// Returns a condition within `slots` that holds whenever `condition` has the value `truth`.
pub fn implied(condition: Expr, truth: Bool, slots: Slots) -> Expr {
  claim is_within(result, slots)
  claim every view: View { view.meets(result) == allows(condition, truth, slots, view) } by {
    needs_no_row(condition, view)
    is_within_more(condition, no_slots, slots)
  }

  claim every view: View {
    if view.meets(condition) == truth { view.meets(result) }
  } by {
    truth_is_allowed(condition, slots, view)
  }

  if is_within(condition, no_slots) {
    return if value_on(condition, []).is_true() == truth { always } else { impossible }
  }

  if is_within(condition, slots) {
    return if truth { condition } else { :negation(condition) }
  }

  match condition {
    :negation(inner) => implied(inner, not truth, slots)
    :binary(operator, left, right) if operator is :both | :either => {
      (first, second) = (implied(left, truth, slots), implied(right, truth, slots))
      if (operator == :both) == truth { both(first, second) } else { either(first, second) }
    }
    :subquery(query) if truth and is_beyond(query, slots) => implied(query.condition, true, slots)
    else => always
  }
}

fn is_beyond(query: Query, slots: Slots) -> Bool {
  query.sources.all(source => source.slot >= slots.end)
}

// Like `implied`, but follows equalities too: `e.section = s.id and s.id > 9` says that
// `e.section > 9`.
pub fn implied_through_joins(condition: Expr, slot: Size) -> Expr {
  claim is_within(result, only_slot(slot))
  claim every view: View {
    if view.meets(condition) { view.meets(result) }
  }

  var stand_ins = Map<Cell, Expr>(), parts = condition.conjuncts()
  while parts.find_where(part => definition(part, stand_ins, slot) is not none) is some(at) {
    invariant every view: View {
      if view.meets(condition) { view.meets_all(parts) and can_stand_in(stand_ins, view) }
    }

    (cell, value) = definition(parts.remove(at), stand_ins, slot) else panic("it was just found")
    stand_ins.put(cell, value)
  }

  var all = always
  for part in parts {
    all = both(all, implied(substituted(part, stand_ins), true, only_slot(slot)))
  }

  all
}

// Reads an equality as saying that another slot's cell is a constant, or a cell of this slot.
fn definition(part: Expr, stand_ins: Map<Cell, Expr>, slot: Size) -> (Cell, Expr)? {
  claim if result is some((cell, value)) {
    every view: View {
      if view.meets(part) and can_stand_in(stand_ins, view) {
        view.answer(:cell(cell)) == view.answer(value)
      }
    }
  }

  :binary(:equal, left, right) = substituted(part, stand_ins) else return none
  for (side, value) in [(left, right), (right, left)] {
    is_known = value is :cell(_) | :constant(_) and is_within(value, only_slot(slot))
    if side is :cell(cell) and cell.slot != slot and is_known { return (cell, value) }
  }

  none
}

spec fn can_stand_in(stand_ins: Map<Cell, Expr>, view: View) -> Bool {
  every cell, value in stand_ins { view.answer(:cell(cell)) == view.answer(value) }
}

// Subqueries are left as they are.
fn substituted(expr: Expr, stand_ins: Map<Cell, Expr>) -> Expr {
  claim every view: View {
    if can_stand_in(stand_ins, view) { view.answer(result) == view.answer(expr) }
  }

  match expr {
    :constant(_) | :subquery(_) => expr
    :cell(cell) => stand_ins.get(cell) else expr
    :binary(operator, left, right) =>
      :binary(operator, substituted(left, stand_ins), substituted(right, stand_ins))
    :negation(inner) => :negation(substituted(inner, stand_ins))
  }
}
