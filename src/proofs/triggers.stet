// The proof that a batch which fires no trigger can't break the rule.
//
// An expression is steady for a slot if its row moved none of its watches, and calm if no row fired
// a trigger of its subqueries. By induction, one that's calm, and steady for every slot, doesn't
// follow the harmful trend.
part of triggers

spec fn moves(expr: Expr, trend: Trend, change: Change) -> Bool {
  follows(
    trend,
    answer_on(expr, values_of(change, :before)),
    answer_on(expr, values_of(change, :after)),
  )
}

spec fn moves_none(watches: [Watch], change: Change) -> Bool {
  every watch in watches { not moves(watch.expr, watch.trend, change) }
}

spec fn is_steady(expr: Expr, trend: Trend, slot: Size, change: Change) -> Bool {
  if is_within(expr, no_slots) { return true }
  if is_within(expr, only_slot(slot)) { return not moves(expr, trend, change) }

  match expr {
    :constant(_) | :cell(_) => true
    :binary(operator, left, right) => {
      (left_trend, right_trend) = trend.of_operands(operator)
      is_steady(left, left_trend, slot, change) and is_steady(right, right_trend, slot, change)
    }
    :negation(inner) => is_steady(inner, trend.reversed(), slot, change)
    :subquery(query) => is_steady(query.condition, condition_trend(query, trend), slot, change)
      and is_steady(query.amount, trend, slot, change)
  }
}

// Whether the change leaves the trigger that `of_side` makes unfired.
spec fn is_harmless_on(side: Side, query: Query, slot: Size, trend: Trend, change: Change) -> Bool {
  if not is_present(change, side) { return true }
  if not allows(harmful_match(side, query, trend), true, only_slot(slot), values_of(change, side)) {
    return true
  }

  is_present(change, side.other())
    and is_steady(query.condition, toward(side), slot, change)
    and is_steady(query.amount, trend, slot, change)
}

spec fn is_harmless_one_way(query: Query, slot: Size, trend: Trend, change: Change) -> Bool {
  is_harmless_on(:after, query, slot, trend, change)
    and is_harmless_on(:before, query, slot, trend, change)
}

spec fn is_harmless(query: Query, slot: Size, trend: Trend, change: Change) -> Bool {
  (trend == :falls or is_harmless_one_way(query, slot, :rises, change))
    and (trend == :rises or is_harmless_one_way(query, slot, :falls, change))
}

spec fn is_source_calm(query: Query, source: Source, trend: Trend, history: History) -> Bool {
  every change in rows_of(history, source.table) { is_harmless(query, source.slot, trend, change) }
}

spec fn is_calm(expr: Expr, trend: Trend, history: History) -> Bool {
  match expr {
    :constant(_) | :cell(_) => true
    :binary(operator, left, right) => {
      (left_trend, right_trend) = trend.of_operands(operator)
      is_calm(left, left_trend, history) and is_calm(right, right_trend, history)
    }
    :negation(inner) => is_calm(inner, trend.reversed(), history)
    :subquery(query) => is_query_calm(query, trend, history)
  }
}

spec fn is_query_calm(query: Query, trend: Trend, history: History) -> Bool {
  is_calm(query.condition, condition_trend(query, trend), history)
    and is_calm(query.amount, trend, history)
    and every source in query.sources { is_source_calm(query, source, trend, history) }
}

// What doesn't change neither rises nor falls.
proof fn steady_either_way(expr: Expr, trend: Trend, slot: Size, change: Change) {
  claim if is_steady(expr, :changes, slot, change) { is_steady(expr, trend, slot, change) }

  match expr {
    :constant(_) | :cell(_) => {}
    :binary(operator, left, right) => {
      steady_either_way(left, trend.of_operands(operator).0, slot, change)
      steady_either_way(right, trend.of_operands(operator).1, slot, change)
    }
    :negation(inner) => steady_either_way(inner, trend.reversed(), slot, change)
    :subquery(query) => {
      steady_either_way(query.condition, condition_trend(query, trend), slot, change)
      steady_either_way(query.amount, trend, slot, change)
    }
  }
}

proof fn calm_either_way(expr: Expr, trend: Trend, history: History) {
  claim if is_calm(expr, :changes, history) { is_calm(expr, trend, history) }

  match expr {
    :constant(_) | :cell(_) => {}
    :binary(operator, left, right) => {
      calm_either_way(left, trend.of_operands(operator).0, history)
      calm_either_way(right, trend.of_operands(operator).1, history)
    }
    :negation(inner) => calm_either_way(inner, trend.reversed(), history)
    :subquery(query) => {
      calm_either_way(query.condition, condition_trend(query, trend), history)
      calm_either_way(query.amount, trend, history)
    }
  }
}

spec fn answer_follows(expr: Expr, trend: Trend, history: History, bindings: Bindings) -> Bool {
  follows(
    trend,
    answer_of(expr, history, :before, bindings),
    answer_of(expr, history, :after, bindings),
  )
}

proof fn unbound_is_steady(expr: Expr, trend: Trend, slot: Size) {
  claim is_steady(expr, trend, slot, Change { before: none, after: none })

  match expr {
    :constant(_) | :cell(_) => {}
    :binary(operator, left, right) => {
      unbound_is_steady(left, trend.of_operands(operator).0, slot)
      unbound_is_steady(right, trend.of_operands(operator).1, slot)
    }
    :negation(inner) => unbound_is_steady(inner, trend.reversed(), slot)
    :subquery(query) => {
      unbound_is_steady(query.condition, condition_trend(query, trend), slot)
      unbound_is_steady(query.amount, trend, slot)
    }
  }
}

proof fn rule_stays(rule: Query, history: History) {
  require is_query_calm(rule, :rises, history)
  claim violations(rule, history, :after) <= violations(rule, history, :before)

  prove every slot: Size { is_settled(rule, :rises, slot, bound(no_bindings(), slot)) } by {
    unbound_is_steady(rule.condition, condition_trend(rule, :rises), slot)
    unbound_is_steady(rule.amount, :rises, slot)
  }

  total_stays(0, rule, :rises, history, no_bindings())
}

proof fn expr_stays(expr: Expr, trend: Trend, history: History, bindings: Bindings) {
  require is_calm(expr, trend, history)
  require every slot: Size { is_steady(expr, trend, slot, bound(bindings, slot)) }
  decreases (height(expr), 0, 0)
  claim not answer_follows(expr, trend, history, bindings)

  if is_within(expr, no_slots) {
    needs_no_row(expr, history, :before, bindings)
    needs_no_row(expr, history, :after, bindings)  // A constant is the same on both sides.
    return
  }

  prove every slot: Size {
    if is_within(expr, only_slot(slot)) { not answer_follows(expr, trend, history, bindings) }
  } by {
    needs_one_row(expr, slot, history, :before, bindings)
    needs_one_row(expr, slot, history, :after, bindings)
  }

  if not answer_follows(expr, trend, history, bindings) { return }

  match expr {
    :constant(_) => {}
    :cell(cell) => prove is_within(expr, only_slot(cell.slot))
    :binary(operator, left, right) => {
      expr_stays(left, trend.of_operands(operator).0, history, bindings)
      expr_stays(right, trend.of_operands(operator).1, history, bindings)

      // Neither operand has moved the wrong way, so nor has the result.
      result_follows_an_operand(
        trend,
        operator,
        (answer_of(left, history, :before, bindings), answer_of(left, history, :after, bindings)),
        (answer_of(right, history, :before, bindings), answer_of(right, history, :after, bindings)),
      )
    }
    :negation(inner) => expr_stays(inner, trend.reversed(), history, bindings)
    :subquery(query) => total_stays(0, query, trend, history, bindings)
  }
}

// A slot has either an outer row that's steady, or a harmless row of the query's own.
spec fn is_settled(query: Query, trend: Trend, slot: Size, change: Change) -> Bool {
  is_steady(query.condition, condition_trend(query, trend), slot, change)
      and is_steady(query.amount, trend, slot, change)
    or is_harmless(query, slot, trend, change)
      and any source in query.sources { source.slot == slot }
}

// The sources before `next` have been bound.
spec fn are_settled(next: Int, query: Query, trend: Trend, bindings: Bindings) -> Bool {
  (every slot: Size { is_settled(query, trend, slot, bound(bindings, slot)) })
    and every at, source in query.sources {
      at >= next or is_harmless(query, source.slot, trend, bound(bindings, source.slot))
    }
}

spec fn stays(trend: Trend, before: Int, after: Int) -> Bool {
  (trend == :falls or after <= before) and (trend == :rises or after >= before)
}

proof fn amount_is_not_negative(
  condition: Expr,
  amount: Expr,
  history: History,
  side: Side,
  bindings: Bindings,
) {
  claim if rules_out_negative(condition, amount)
      and holds(answer_of(condition, history, side, bindings)) {
    if answer_of(amount, history, side, bindings) is :int(number) { number >= 0 }
  }

  if condition is :binary(:both, left, right) {
    amount_is_not_negative(left, amount, history, side, bindings)
    amount_is_not_negative(right, amount, history, side, bindings)
  }
}

proof fn total_stays(next: Int, query: Query, trend: Trend, history: History, bindings: Bindings) {
  require is_query_calm(query, trend, history), are_settled(next, query, trend, bindings), next >= 0
  decreases (query_height(query), 2 * max(query.sources.size - next, 0), 1)
  claim stays(
    trend,
    total_from(next, query, history, :before, bindings),
    total_from(next, query, history, :after, bindings),
  )

  if query.sources.get(next) is some(source) {
    rows_stay(rows_of(history, source.table), next, query, trend, history, bindings)
    return
  }

  // Where `harmful_match` is impossible, no match on either side has a negative amount.
  amount_is_not_negative(query.condition, query.amount, history, :after, bindings)
  amount_is_not_negative(query.condition, query.amount, history, :before, bindings)
  if trend != :falls {
    match_stays(:after, :rises, query, trend, history, bindings)
    match_stays(:before, :rises, query, trend, history, bindings)
  }

  if trend != :rises {
    match_stays(:after, :falls, query, trend, history, bindings)
    match_stays(:before, :falls, query, trend, history, bindings)
  }
}

proof fn rows_stay(
  rows: [Change],
  next: Int,
  query: Query,
  trend: Trend,
  history: History,
  bindings: Bindings,
) {
  require is_query_calm(query, trend, history), are_settled(next, query, trend, bindings)
  require 0 <= next < query.sources.size
  require every row in rows { is_harmless(query, query.sources[next].slot, trend, row) }
  decreases (query_height(query), 2 * (query.sources.size - next) - 1, rows.size)
  claim stays(
    trend,
    total_over(rows, next, query, history, :before, bindings),
    total_over(rows, next, query, history, :after, bindings),
  )

  row = rows.first() else return
  total_stays(next + 1, query, trend, history, bind(bindings, query.sources[next].slot, row))
  rows_stay(rows[1..], next, query, trend, history, bindings)
}

// A match on one side that could move the total this `way` is a match on the other side too, and
// its amount hasn't moved that way.
proof fn match_stays(
  side: Side,
  way: Trend,
  query: Query,
  trend: Trend,
  history: History,
  bindings: Bindings,
) {
  require is_query_calm(query, trend, history),
    are_settled(query.sources.size, query, trend, bindings)
  require way != :changes, trend == way or trend == :changes
  decreases (query_height(query), 0, 0)

  spec harmful = harmful_match(side, query, way)
  claim if are_present(query, side, bindings)
      and holds(answer_of(harmful, history, side, bindings)) {
    are_present(query, side.other(), bindings)
      and not answer_follows(query.condition, toward(side), history, bindings)
      and not answer_follows(query.amount, way, history, bindings)
  }

  if not (are_present(query, side, bindings)
      and holds(answer_of(harmful, history, side, bindings))) {
    return
  }

  prove every slot: Size {
    is_steady(query.condition, toward(side), slot, bound(bindings, slot))
      and is_steady(query.amount, way, slot, bound(bindings, slot))
  } by {
    truth_is_allowed(harmful, slot, history, side, bindings)

    // An outer row may have been watched both ways, and only one is needed here.
    steady_either_way(query.condition, toward(side), slot, bound(bindings, slot))
    steady_either_way(query.amount, way, slot, bound(bindings, slot))
  }

  prove every source in query.sources {
    is_present(bound(bindings, source.slot), side.other())
  } by {
    truth_is_allowed(harmful, source.slot, history, side, bindings)
  }

  // The same goes for the triggers of the subqueries.
  calm_either_way(query.amount, way, history)
  calm_either_way(query.condition, toward(side), history)
  expr_stays(query.condition, toward(side), history, bindings)
  expr_stays(query.amount, way, history, bindings)
}
