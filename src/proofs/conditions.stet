part of conditions

// What an expression gives if all of its cells are read from one row.
pub spec fn answer_on(expr: Expr, row: [Value]) -> Answer {
  match expr {
    :constant(value) => exact(value)
    :cell(cell) => column_of(row, cell.position)
    :binary(operator, left, right) => applied(operator, answer_on(left, row), answer_on(right, row))
    :negation(inner) => :bool(not holds(answer_on(inner, row)))
    :subquery(_) => :bool(false)
  }
}

// Whether the rows in these slots leave it open that the condition has the value `truth`.
pub spec fn allows(condition: Expr, truth: Bool, slots: Slots, view: View) -> Bool {
  if is_within(condition, slots) { return view.meets(condition) == truth }

  match condition {
    :negation(inner) => allows(inner, not truth, slots, view)
    :binary(operator, left, right) if operator is :both | :either => {
      (first, second) = (allows(left, truth, slots, view), allows(right, truth, slots, view))
      if (operator == :both) == truth { first and second } else { first or second }
    }
    :subquery(query) if truth and is_beyond(query, slots) =>
      allows(query.condition, true, slots, view)
    else => true
  }
}

pub proof fn is_within_more(expr: Expr, few: Slots, more: Slots) {
  require few.end <= few.first or (more.first <= few.first and few.end <= more.end)
  claim if is_within(expr, few) { is_within(expr, more) }

  match expr {
    :constant(_) | :cell(_) | :subquery(_) => {}
    :binary(_, left, right) => {
      is_within_more(left, few, more)
      is_within_more(right, few, more)
    }
    :negation(inner) => is_within_more(inner, few, more)
  }
}

pub proof fn needs_no_row(expr: Expr, view: View) {
  claim if is_within(expr, no_slots) { view.answer(expr) == answer_on(expr, []) }
}

pub proof fn needs_one_row(expr: Expr, slot: Size, view: View) {
  claim if is_within(expr, only_slot(slot)) {
    view.answer(expr) == answer_on(expr, values_of(bound(view.bindings, slot), view.side))
  }
}

proof fn needs_no_later_row(expr: Expr, slots: Slots, view: View, other: Bindings) {
  require agree_below(slots.end, view.bindings, other)
  claim if is_within(expr, slots) { view.answer(expr) == view.of_rows(other).answer(expr) }
}

pub proof fn allows_ignores_later_rows(
  condition: Expr,
  truth: Bool,
  slots: Slots,
  view: View,
  other: Bindings,
) {
  require agree_below(slots.end, view.bindings, other)
  claim allows(condition, truth, slots, view)
    == allows(condition, truth, slots, view.of_rows(other))

  needs_no_later_row(condition, slots, view, other)
  match condition {
    :constant(_) | :cell(_) => {}
    :binary(_, left, right) => {
      allows_ignores_later_rows(left, truth, slots, view, other)
      allows_ignores_later_rows(right, truth, slots, view, other)
    }
    :negation(inner) => allows_ignores_later_rows(inner, not truth, slots, view, other)
    :subquery(query) => allows_ignores_later_rows(query.condition, true, slots, view, other)
  }
}

// The rows in any slots allow the value that the condition really has.
pub proof fn truth_is_allowed(condition: Expr, slots: Slots, view: View) {
  decreases (height(condition), 0, 0)
  claim allows(condition, view.meets(condition), slots, view)

  match condition {
    :constant(_) | :cell(_) => {}
    :binary(_, left, right) => {
      truth_is_allowed(left, slots, view)
      truth_is_allowed(right, slots, view)
    }
    :negation(inner) => truth_is_allowed(inner, slots, view)
    :subquery(query) => {
      if is_beyond(query, slots) and not allows(query.condition, true, slots, view) {
        nothing_matches(0, query, slots, view)
      }
    }
  }
}

proof fn nothing_matches(next: Int, query: Query, slots: Slots, view: View) {
  require is_beyond(query, slots), not allows(query.condition, true, slots, view)
  decreases (query_height(query), 2 * max(query.sources.size - next, 0), 0)
  claim total_from(next, query, view.history, view.side, view.bindings) == 0

  if query.sources.get(next) is some(source) {
    no_row_matches(rows_of(view.history, source.table), next, query, slots, view)
  } else {
    truth_is_allowed(query.condition, slots, view)
  }
}

proof fn no_row_matches(rows: [Change], next: Int, query: Query, slots: Slots, view: View) {
  require is_beyond(query, slots), not allows(query.condition, true, slots, view)
  decreases (query_height(query), max(2 * (query.sources.size - next) - 1, 0), rows.size)
  claim total_over(rows, next, query, view.history, view.side, view.bindings) == 0

  (some(row), some(source)) = (rows.first(), query.sources.get(next)) else return
  inner = bind(view.bindings, source.slot, row)
  allows_ignores_later_rows(query.condition, true, slots, view, inner)
  nothing_matches(next + 1, query, slots, view.of_rows(inner))
  no_row_matches(rows[1..], next, query, slots, view)
}
