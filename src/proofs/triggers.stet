// The proof that each new violation of a rule joins with a row that fires one of its triggers.
//
// An expression is steady for a slot if its row moved none of its watches. It's calm for a suspect
// if no row that fired a trigger of its subqueries joins with that suspect. By induction, one
// that's calm, and steady for every slot, doesn't follow the harmful trend there. The induction
// only enters a query's subqueries with rows that join on both sides of the batch, which is why a
// check needs to look at just one side.
part of triggers

spec fn moves(expr: Expr, trend: Trend, change: Change) -> Bool {
  follows(
    trend,
    answer_on(expr, values_of(change, :before)),
    answer_on(expr, values_of(change, :after)),
  )
}

spec fn moves_none(watches: [Watch], change: Change) -> Bool {
  every watch in watches { not moves(watch.expr, watch.trend, change) }
}

spec fn is_steady(expr: Expr, trend: Trend, slot: Size, change: Change) -> Bool {
  if is_within(expr, no_slots) { return true }
  if is_within(expr, only_slot(slot)) { return not moves(expr, trend, change) }

  match expr {
    :constant(_) | :cell(_) => true
    :binary(operator, left, right) => {
      (left_trend, right_trend) = trend.of_operands(operator)
      is_steady(left, left_trend, slot, change) and is_steady(right, right_trend, slot, change)
    }
    :negation(inner) => is_steady(inner, trend.reversed(), slot, change)
    :subquery(query) => is_steady(query.condition, condition_trend(query, trend), slot, change)
      and is_steady(query.amount, trend, slot, change)
  }
}

spec fn is_harmless_on(side: Side, query: Query, slot: Size, trend: Trend, change: Change) -> Bool {
  is_present(change, side.other())
    and is_steady(query.condition, toward(side), slot, change)
    and is_steady(query.amount, trend, slot, change)
}

// The trigger that `of_side` makes doesn't lead to the suspect.
spec fn is_side_calm(
  side: Side,
  query: Query,
  source: Source,
  trend: Trend,
  path: [Frozen<Query>],
  suspect: Suspect,
) -> Bool {
  every view: View {
    if suspect.is_in(view)
        and view.side == side
        and view.has_row(source)
        and joins_all(path, view)
        and view.meets(harmful_match(side, query, trend)) {
      is_harmless_on(side, query, source.slot, trend, bound(view.bindings, source.slot))
    }
  }
}

spec fn is_calm_one_way(
  query: Query,
  source: Source,
  trend: Trend,
  path: [Frozen<Query>],
  suspect: Suspect,
) -> Bool {
  is_side_calm(:after, query, source, trend, path, suspect)
    and is_side_calm(:before, query, source, trend, path, suspect)
}

spec fn is_source_calm(
  query: Query,
  source: Source,
  trend: Trend,
  path: [Frozen<Query>],
  suspect: Suspect,
) -> Bool {
  (trend == :falls or is_calm_one_way(query, source, :rises, path, suspect))
    and (trend == :rises or is_calm_one_way(query, source, :falls, path, suspect))
}

spec fn is_calm(expr: Expr, trend: Trend, path: [Frozen<Query>], suspect: Suspect) -> Bool {
  match expr {
    :constant(_) | :cell(_) => true
    :binary(operator, left, right) => {
      (left_trend, right_trend) = trend.of_operands(operator)
      is_calm(left, left_trend, path, suspect) and is_calm(right, right_trend, path, suspect)
    }
    :negation(inner) => is_calm(inner, trend.reversed(), path, suspect)
    :subquery(query) => is_query_calm(query, trend, path, suspect)
  }
}

spec fn is_query_calm(
  query: Frozen<Query>,
  trend: Trend,
  around: [Frozen<Query>],
  suspect: Suspect,
) -> Bool {
  path = around + [query]
  is_calm(query.condition, condition_trend(query, trend), path, suspect)
    and is_calm(query.amount, trend, path, suspect)
    and every source in query.sources { is_source_calm(query, source, trend, path, suspect) }
}

// What doesn't change neither rises nor falls.
proof fn steady_either_way(expr: Expr, trend: Trend, slot: Size, change: Change) {
  claim if is_steady(expr, :changes, slot, change) { is_steady(expr, trend, slot, change) }

  match expr {
    :constant(_) | :cell(_) => {}
    :binary(operator, left, right) => {
      steady_either_way(left, trend.of_operands(operator).0, slot, change)
      steady_either_way(right, trend.of_operands(operator).1, slot, change)
    }
    :negation(inner) => steady_either_way(inner, trend.reversed(), slot, change)
    :subquery(query) => {
      steady_either_way(query.condition, condition_trend(query, trend), slot, change)
      steady_either_way(query.amount, trend, slot, change)
    }
  }
}

proof fn calm_either_way(expr: Expr, trend: Trend, path: [Frozen<Query>], suspect: Suspect) {
  claim if is_calm(expr, :changes, path, suspect) { is_calm(expr, trend, path, suspect) }

  match expr {
    :constant(_) | :cell(_) => {}
    :binary(operator, left, right) => {
      calm_either_way(left, trend.of_operands(operator).0, path, suspect)
      calm_either_way(right, trend.of_operands(operator).1, path, suspect)
    }
    :negation(inner) => calm_either_way(inner, trend.reversed(), path, suspect)
    :subquery(query) => {
      calm_either_way(query.condition, condition_trend(query, trend), path, suspect)
      calm_either_way(query.amount, trend, path, suspect)
    }
  }
}

spec fn answer_follows(expr: Expr, trend: Trend, history: History, bindings: Bindings) -> Bool {
  follows(
    trend,
    answer_of(expr, history, :before, bindings),
    answer_of(expr, history, :after, bindings),
  )
}

proof fn unbound_is_steady(expr: Expr, trend: Trend, slot: Size) {
  claim is_steady(expr, trend, slot, Change { before: none, after: none })

  match expr {
    :constant(_) | :cell(_) => {}
    :binary(operator, left, right) => {
      unbound_is_steady(left, trend.of_operands(operator).0, slot)
      unbound_is_steady(right, trend.of_operands(operator).1, slot)
    }
    :negation(inner) => unbound_is_steady(inner, trend.reversed(), slot)
    :subquery(query) => {
      unbound_is_steady(query.condition, condition_trend(query, trend), slot)
      unbound_is_steady(query.amount, trend, slot)
    }
  }
}

// A suspect that every view has.
pub spec fn any_rows(history: History) -> Suspect {
  Suspect { history, bindings: no_bindings(), end: 0 }
}

proof fn rule_stays(rule: Frozen<Query>, history: History) {
  require is_query_calm(rule, :rises, [], any_rows(history))
  claim violations(rule, history, :after) <= violations(rule, history, :before)

  prove every slot: Size {
    is_query_steady(rule, :rises, slot, bound(no_bindings(), slot))
  } by {
    unbound_is_steady(:subquery(rule), :rises, slot)
  }

  total_stays(0, rule, :rises, [], any_rows(history), no_bindings())
}

proof fn suspect_is_cleared(rule: Frozen<Query>, suspect: Suspect) {
  require is_query_calm(rule, :rises, [], suspect)
  claim not suspect.newly_violates(rule)

  if not suspect.newly_violates(rule) { return }

  prove every slot: Size {
    is_own(slot, rule) or is_query_steady(rule, :rises, slot, bound(suspect.bindings, slot))
  } by {
    unbound_is_steady(:subquery(rule), :rises, slot)
  }

  match_stays(suspect.on(:after), :rises, rule, :rises, [], suspect)
}

// Whatever the slots from `end` on hold, these rows have the suspect's, and join on both sides.
spec fn is_reached(end: Int, path: [Frozen<Query>], suspect: Suspect, bindings: Bindings) -> Bool {
  every view: View {
    if identical(view.history, suspect.history) and agree_below(end, bindings, view.bindings) {
      suspect.is_in(view) and joins_all(path, view)
    }
  }
}

proof fn expr_stays(
  expr: Expr,
  trend: Trend,
  end: Int,
  path: [Frozen<Query>],
  suspect: Suspect,
  bindings: Bindings,
) {
  require is_calm(expr, trend, path, suspect),
    expr.nests_at(end),
    is_reached(end, path, suspect, bindings)
  require every slot: Size { is_steady(expr, trend, slot, bound(bindings, slot)) }
  decreases (height(expr), 0, 0)
  claim not answer_follows(expr, trend, suspect.history, bindings)

  before = View { history: suspect.history, side: :before, bindings }
  after = before.other_side()
  if is_within(expr, no_slots) {
    needs_no_row(expr, before)
    needs_no_row(expr, after)  // A constant is the same on both sides.
    return
  }

  prove every slot: Size {
    if is_within(expr, only_slot(slot)) {
      not answer_follows(expr, trend, suspect.history, bindings)
    }
  } by {
    needs_one_row(expr, slot, before)
    needs_one_row(expr, slot, after)
  }

  if not answer_follows(expr, trend, suspect.history, bindings) { return }

  match expr {
    :constant(_) => {}
    :cell(cell) => prove is_within(expr, only_slot(cell.slot))
    :binary(operator, left, right) => {
      expr_stays(left, trend.of_operands(operator).0, end, path, suspect, bindings)
      expr_stays(right, trend.of_operands(operator).1, end, path, suspect, bindings)

      // Neither operand has moved the wrong way, so nor has the result.
      result_follows_an_operand(
        trend,
        operator,
        (before.answer(left), after.answer(left)),
        (before.answer(right), after.answer(right)),
      )
    }
    :negation(inner) => expr_stays(inner, trend.reversed(), end, path, suspect, bindings)
    :subquery(query) => total_stays(0, query, trend, path, suspect, bindings)
  }
}

proof fn plain_is_calm(expr: Expr, trend: Trend, slots: Slots, suspect: Suspect) {
  claim if is_within(expr, slots) { is_calm(expr, trend, [], suspect) and expr.nests_at(0) }

  match expr {
    :constant(_) | :cell(_) | :subquery(_) => {}
    :binary(operator, left, right) => {
      plain_is_calm(left, trend.of_operands(operator).0, slots, suspect)
      plain_is_calm(right, trend.of_operands(operator).1, slots, suspect)
    }
    :negation(inner) => plain_is_calm(inner, trend.reversed(), slots, suspect)
  }
}

proof fn unread_is_steady(expr: Expr, trend: Trend, slots: Slots, slot: Size, change: Change) {
  claim if is_within(expr, slots) and slot >= slots.end {
    is_steady(expr, trend, slot, change)
      and is_within(expr, only_slot(slot)) == is_within(expr, no_slots)
  }

  match expr {
    :constant(_) | :cell(_) | :subquery(_) => {}
    :binary(operator, left, right) => {
      unread_is_steady(left, trend.of_operands(operator).0, slots, slot, change)
      unread_is_steady(right, trend.of_operands(operator).1, slots, slot, change)
    }
    :negation(inner) => unread_is_steady(inner, trend.reversed(), slots, slot, change)
  }
}

// If rows are steady, then what they allow on this side they allow on the other.
proof fn still_allowed(condition: Expr, truth: Bool, slots: Slots, view: View) {
  spec trend = if truth { toward(view.side) } else { toward(view.side).reversed() }

  require slots.first == 0
  require every slot: Size {
    slot >= slots.end or is_steady(condition, trend, slot, bound(view.bindings, slot))
  }

  decreases (height(condition), 0, 1)

  claim if allows(condition, truth, slots, view) {
    allows(condition, truth, slots, view.other_side())
  }

  if is_within(condition, slots) {
    prove every slot: Size {
      is_steady(condition, trend, slot, bound(view.bindings, slot))
    } by {
      unread_is_steady(condition, trend, slots, slot, bound(view.bindings, slot))
    }

    plain_is_calm(condition, trend, slots, any_rows(view.history))
    expr_stays(condition, trend, 0, [], any_rows(view.history), view.bindings)
    return
  }

  // So none of these rows watches the condition as a whole, and each is steady for its parts.
  is_within_more(condition, no_slots, slots)
  prove every slot: Size {
    if slot < slots.end { not is_within(condition, only_slot(slot)) }
  } by {
    is_within_more(condition, only_slot(slot), slots)
  }

  match condition {
    :negation(inner) => still_allowed(inner, not truth, slots, view)
    :binary(:both | :either, left, right) => {
      still_allowed(left, truth, slots, view)
      still_allowed(right, truth, slots, view)
    }
    :subquery(query) if truth => {
      prove every slot: Size {
        slot >= slots.end or is_steady(query.condition, trend, slot, bound(view.bindings, slot))
      } by {
        steady_either_way(query.condition, trend, slot, bound(view.bindings, slot))
      }

      still_allowed(query.condition, true, slots, view)
    }
    else => {}
  }
}

spec fn is_own(slot: Size, query: Query) -> Bool { query.first_slot <= slot < query.end_slot() }

spec fn is_query_steady(query: Query, trend: Trend, slot: Size, change: Change) -> Bool {
  is_steady(query.condition, condition_trend(query, trend), slot, change)
    and is_steady(query.amount, trend, slot, change)
}

// The outer rows are steady, and the sources before `next` have been bound to rows of their tables.
spec fn are_settled(
  next: Int,
  query: Query,
  trend: Trend,
  history: History,
  bindings: Bindings,
) -> Bool {
  (every slot: Size {
    is_own(slot, query) or is_query_steady(query, trend, slot, bound(bindings, slot))
  })
    and every at, source in query.sources {
      at >= next or rows_of(history, source.table).has(bound(bindings, source.slot))
    }
}

spec fn stays(trend: Trend, before: Int, after: Int) -> Bool {
  (trend == :falls or after <= before) and (trend == :rises or after >= before)
}

proof fn amount_is_not_negative(condition: Expr, amount: Expr, view: View) {
  claim if rules_out_negative(condition, amount) and view.meets(condition) {
    if view.answer(amount) is :int(number) { number >= 0 }
  }

  if condition is :binary(:both, left, right) {
    amount_is_not_negative(left, amount, view)
    amount_is_not_negative(right, amount, view)
  }
}

proof fn total_stays(
  next: Int,
  query: Frozen<Query>,
  trend: Trend,
  around: [Frozen<Query>],
  suspect: Suspect,
  bindings: Bindings,
) {
  require is_query_calm(query, trend, around, suspect),
    is_reached(query.first_slot, around, suspect, bindings)
  require are_settled(next, query, trend, suspect.history, bindings), next >= 0
  decreases (query_height(query), 2 * max(query.sources.size - next, 0), 1)
  claim stays(
    trend,
    total_from(next, query, suspect.history, :before, bindings),
    total_from(next, query, suspect.history, :after, bindings),
  )

  if query.sources.get(next) is some(source) {
    rows_stay(rows_of(suspect.history, source.table), next, query, trend, around, suspect, bindings)
    return
  }

  before = View { history: suspect.history, side: :before, bindings }
  after = before.other_side()

  // Where `harmful_match` is impossible, no match on either side has a negative amount.
  amount_is_not_negative(query.condition, query.amount, after)
  amount_is_not_negative(query.condition, query.amount, before)
  if trend != :falls {
    match_stays(after, :rises, query, trend, around, suspect)
    match_stays(before, :rises, query, trend, around, suspect)
  }

  if trend != :rises {
    match_stays(after, :falls, query, trend, around, suspect)
    match_stays(before, :falls, query, trend, around, suspect)
  }
}

proof fn rows_stay(
  rows: [Change],
  next: Int,
  query: Frozen<Query>,
  trend: Trend,
  around: [Frozen<Query>],
  suspect: Suspect,
  bindings: Bindings,
) {
  require is_query_calm(query, trend, around, suspect),
    is_reached(query.first_slot, around, suspect, bindings)
  require are_settled(next, query, trend, suspect.history, bindings), 0 <= next < query.sources.size
  require every row in rows { rows_of(suspect.history, query.sources[next].table).has(row) }
  decreases (query_height(query), 2 * (query.sources.size - next) - 1, rows.size)
  claim stays(
    trend,
    total_over(rows, next, query, suspect.history, :before, bindings),
    total_over(rows, next, query, suspect.history, :after, bindings),
  )

  row = rows.first() else return
  total_stays(
    next + 1,
    query,
    trend,
    around,
    suspect,
    bind(bindings, query.sources[next].slot, row),
  )
  rows_stay(rows[1..], next, query, trend, around, suspect, bindings)
}

proof fn joins_ignores_later_rows(query: Query, view: View, other: Bindings) {
  require agree_below(query.end_slot(), view.bindings, other), joins(query, view)
  claim joins(query, view.of_rows(other))

  allows_ignores_later_rows(query.condition, true, slots_in_scope(query), view, other)
}

proof fn reaches_inside(
  query: Frozen<Query>,
  around: [Frozen<Query>],
  suspect: Suspect,
  view: View,
) {
  require identical(view.history, suspect.history),
    is_reached(query.end_slot(), around, suspect, view.bindings)
  require joins(query, view), joins(query, view.other_side())
  claim is_reached(query.end_slot(), around + [query], suspect, view.bindings)

  prove every inner: View {
    if identical(inner.history, suspect.history)
        and agree_below(query.end_slot(), view.bindings, inner.bindings) {
      joins(query, inner)
    }
  } by {
    joins_ignores_later_rows(query, inner.of_rows(view.bindings), inner.bindings)
  }
}

// A match on one side that could move the total this `way` is a match on the other side too, and
// its amount hasn't moved that way.
proof fn match_stays(
  view: View,
  way: Trend,
  query: Frozen<Query>,
  trend: Trend,
  around: [Frozen<Query>],
  suspect: Suspect,
) {
  spec bindings = view.bindings

  require is_query_calm(query, trend, around, suspect),
    is_reached(query.end_slot(), around, suspect, bindings)
  require identical(view.history, suspect.history),
    are_settled(query.sources.size, query, trend, view.history, bindings)
  require way != :changes, trend == way or trend == :changes
  decreases (query_height(query), 0, 0)

  spec is_harmful =
    view.has_rows(query.sources) and view.meets(harmful_match(view.side, query, way))
  claim if is_harmful {
    view.other_side().has_rows(query.sources)
      and not answer_follows(query.condition, toward(view.side), view.history, bindings)
      and not answer_follows(query.amount, way, view.history, bindings)
  }

  if not is_harmful { return }

  // The match joins with the suspect, so none of its rows fired a trigger.
  path = around + [query]
  truth_is_allowed(query.condition, slots_in_scope(query), view)
  prove joins(query, view)                             // Its own rows allow the condition.
  prove suspect.is_in(view) and joins_all(path, view)  // The outer rows were reached.
  prove every source in query.sources {
    is_harmless_on(view.side, query, source.slot, way, bound(bindings, source.slot))
  }

  prove every slot: Size {
    is_steady(query.condition, toward(view.side), slot, bound(bindings, slot))
      and is_steady(query.amount, way, slot, bound(bindings, slot))
  } by {
    prove if is_own(slot, query) { query.sources[slot - query.first_slot].slot == slot }

    // An outer row may have been watched both ways, and only one is needed here.
    steady_either_way(query.condition, toward(view.side), slot, bound(bindings, slot))
    steady_either_way(query.amount, way, slot, bound(bindings, slot))
  }

  // The same goes for the triggers of the subqueries.
  calm_either_way(query.amount, way, path, suspect)
  calm_either_way(query.condition, toward(view.side), path, suspect)

  still_allowed(query.condition, true, slots_in_scope(query), view)
  reaches_inside(query, around, suspect, view)
  expr_stays(query.condition, toward(view.side), query.end_slot(), path, suspect, bindings)
  expr_stays(query.amount, way, query.end_slot(), path, suspect, bindings)
}
