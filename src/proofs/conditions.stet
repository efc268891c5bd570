part of conditions

// What an expression gives if all of its cells are read from one row.
pub spec fn answer_on(expr: Expr, row: [Value]) -> Answer {
  match expr {
    :constant(value) => exact(value)
    :cell(cell) => column_of(row, cell.position)
    :binary(operator, left, right) => applied(operator, answer_on(left, row), answer_on(right, row))
    :negation(inner) => :bool(not holds(answer_on(inner, row)))
    :subquery(_) => :bool(false)
  }
}

// Whether this row, in these slots, leaves it open that the condition has the value `truth`.
pub spec fn allows(condition: Expr, truth: Bool, slots: Slots, row: [Value]) -> Bool {
  if is_within(condition, no_slots) { return holds(answer_on(condition, [])) == truth }
  if is_within(condition, slots) { return holds(answer_on(condition, row)) == truth }

  match condition {
    :negation(inner) => allows(inner, not truth, slots, row)
    :binary(operator, left, right) if operator is :both | :either => {
      (first, second) = (allows(left, truth, slots, row), allows(right, truth, slots, row))
      if (operator == :both) == truth { first and second } else { first or second }
    }
    :subquery(query) if truth and is_beyond(query, slots) =>
      allows(query.condition, true, slots, row)
    else => true
  }
}

pub proof fn needs_no_row(expr: Expr, history: History, side: Side, bindings: Bindings) {
  claim if is_within(expr, no_slots) {
    answer_of(expr, history, side, bindings) == answer_on(expr, [])
  }
}

pub proof fn needs_one_row(
  expr: Expr,
  slot: Size,
  history: History,
  side: Side,
  bindings: Bindings,
) {
  claim if is_within(expr, only_slot(slot)) {
    answer_of(expr, history, side, bindings)
      == answer_on(expr, values_of(bound(bindings, slot), side))
  }
}

// Each row allows the value that the condition really has.
pub proof fn truth_is_allowed(
  condition: Expr,
  slot: Size,
  history: History,
  side: Side,
  bindings: Bindings,
) {
  decreases (height(condition), 0, 0)
  claim allows(
    condition,
    holds(answer_of(condition, history, side, bindings)),
    only_slot(slot),
    values_of(bound(bindings, slot), side),
  )

  needs_no_row(condition, history, side, bindings)
  needs_one_row(condition, slot, history, side, bindings)
  match condition {
    :constant(_) | :cell(_) => {}
    :binary(_, left, right) => {
      truth_is_allowed(left, slot, history, side, bindings)
      truth_is_allowed(right, slot, history, side, bindings)
    }
    :negation(inner) => truth_is_allowed(inner, slot, history, side, bindings)
    :subquery(query) => {
      row = values_of(bound(bindings, slot), side)
      if is_beyond(query, only_slot(slot))
          and not allows(query.condition, true, only_slot(slot), row) {
        nothing_matches(0, query, slot, history, side, bindings)
      }
    }
  }
}

proof fn nothing_matches(
  next: Int,
  query: Query,
  slot: Size,
  history: History,
  side: Side,
  bindings: Bindings,
) {
  require is_beyond(query, only_slot(slot))
  require not allows(query.condition, true, only_slot(slot), values_of(bound(bindings, slot), side))
  decreases (query_height(query), 2 * max(query.sources.size - next, 0), 0)
  claim total_from(next, query, history, side, bindings) == 0

  if query.sources.get(next) is some(source) {
    no_row_matches(rows_of(history, source.table), next, query, slot, history, side, bindings)
  } else {
    truth_is_allowed(query.condition, slot, history, side, bindings)
  }
}

proof fn no_row_matches(
  rows: [Change],
  next: Int,
  query: Query,
  slot: Size,
  history: History,
  side: Side,
  bindings: Bindings,
) {
  require is_beyond(query, only_slot(slot))
  require not allows(query.condition, true, only_slot(slot), values_of(bound(bindings, slot), side))
  decreases (query_height(query), max(2 * (query.sources.size - next) - 1, 0), rows.size)
  claim total_over(rows, next, query, history, side, bindings) == 0

  (some(row), some(source)) = (rows.first(), query.sources.get(next)) else return
  nothing_matches(next + 1, query, slot, history, side, bind(bindings, source.slot, row))
  no_row_matches(rows[1..], next, query, slot, history, side, bindings)
}
