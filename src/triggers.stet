// Works out which inserts, deletes and column changes could break a rule.
//
// Every query is a total over its matches, and a rule breaks when its own total rises from zero.
// That harmful trend is passed down through operators and subqueries, and turned round by the likes
// of `not`. A total can only rise if a match with a positive amount appears or grows, or one with a
// negative amount disappears or shrinks, and the other way round for a fall. Each table of each
// query gets a trigger for each of those ways that's possible.
import ./batches { Change, Side }
import ./conditions {
  Slots, allows, allows_ignores_later_rows, answer_on, implied, is_within, is_within_more,
  needs_no_row, needs_one_row, no_slots, only_slot, slots_in_scope, truth_is_allowed, value_on,
}
import ./meaning {
  Bindings, History, Suspect, View, agree_below, answer_of, bind, bound, height, holds, is_present,
  no_bindings, query_height, rows_of, total_from, total_over, values_of, violations,
}
import ./queries { Expr, Query, Source, impossible, one, zero }
import ./simplify { is_plainly_false }
import ./trends { Trend, follows, result_follows_an_operand }

part proofs/triggers

// A part of a rule that reads only one row, and the way that an update has to move it to do harm.
pub data Watch { expr: Expr, trend: Trend }

// One way in which a change to a row of `source` could break a rule.
pub data Trigger {
  source: Source,
  // With `after` the row could join a match, and with `before` it could leave one.
  side: Side,
  // The row has to pass this on that side.
  filter: Expr,
  // An update has to move one of these too.
  watches: List<Watch>,
  // The rule, and each subquery on the way down to the one that has the source.
  path: List<Frozen<Query>>,
}

pub fn Trigger.fires(self, change: Change) -> Bool {
  claim result == sets_off(change, self)

  row = change.row(@side) else return false
  if not value_on(@filter, row).is_true() { return false }

  (some(before), some(after)) = (change.before, change.after) else return true
  @watches.any(
    watch => watch.trend.is_seen(value_on(watch.expr, before), value_on(watch.expr, after))
  )
}

// Returns false if the filter plainly turns every row away.
pub fn Trigger.can_fire(self) -> Bool {
  claim result or every change: Change { not sets_off(change, self) }

  not is_plainly_false(@filter)
}

pub spec fn sets_off(change: Change, trigger: Trigger) -> Bool {
  is_present(change, trigger.side)
    and holds(answer_on(trigger.filter, values_of(change, trigger.side)))
    and not (is_present(change, trigger.side.other()) and moves_none(trigger.watches, change))
}

spec fn is_quiet(trigger: Trigger, history: History) -> Bool {
  every change in rows_of(history, trigger.source.table) { not sets_off(change, trigger) }
}

pub spec fn none_fires(triggers: [Trigger], history: History) -> Bool {
  every trigger in triggers { is_quiet(trigger, history) }
}

// The view has a row for each of the query's tables, and what's in scope allows its condition.
pub spec fn joins(query: Query, view: View) -> Bool {
  view.has_rows(query.sources) and allows(query.condition, true, slots_in_scope(query), view)
}

pub spec fn joins_all(path: [Frozen<Query>], view: View) -> Bool {
  every query in path { joins(query, view) }
}

// The view has a row that fires the trigger, and is on the trigger's side of the batch.
pub spec fn Trigger.fires_in(self, view: View) -> Bool {
  view.side == @side
    and view.has_row(@source)
    and sets_off(bound(view.bindings, @source.slot), self)
}

// No row that fires one of these joins with the suspect, by way of the queries around it.
pub spec fn none_leads_to(suspect: Suspect, triggers: [Trigger]) -> Bool {
  every trigger in triggers { trigger.misses(suspect) }
}

pub spec fn Trigger.misses(self, suspect: Suspect) -> Bool {
  every view: View {
    not (suspect.is_in(view) and @fires_in(view) and joins_all(@path, view))
  }
}

pub fn of_rule(rule: Frozen<Query>) -> List<Trigger> {
  // On any database, a batch that fires none of them can't add to the rule's violations.
  claim every history: History {
    if none_fires(result, history) {
      violations(rule, history, :after) <= violations(rule, history, :before)
    }
  } by {
    prove none_leads_to(any_rows(history), result)  // What doesn't fire leads nowhere.
    rule_stays(rule, history)
  }

  // Each new violation joins with a row that fires one.
  claim every suspect: Suspect {
    if none_leads_to(suspect, result) { not suspect.newly_violates(rule) }
  } by {
    suspect_is_cleared(rule, suspect)
  }

  claim are_under([rule], result)

  of_query(rule, :rises, [])
}

pub spec fn are_under(path: [Frozen<Query>], triggers: [Trigger]) -> Bool {
  every trigger in triggers { path.is_prefix_of(trigger.path) }
}

// `around` has the queries that enclose this one, outermost first.
fn of_query(query: Frozen<Query>, trend: Trend, around: [Frozen<Query>]) -> List<Trigger> {
  claim are_under(around + [query], result)
  claim every suspect: Suspect {
    if none_leads_to(suspect, result) { is_query_calm(query, trend, around, suspect) }
  }

  path = around + [query]
  var found = List<Trigger>()
  for at, source in query.sources {
    invariant every suspect: Suspect {
      if none_leads_to(suspect, found) {
        every done in query.sources[..at] { is_source_calm(query, done, trend, path, suspect) }
      }
    }

    found += of_source(query, source, trend, path)
  }

  found
    + of_expr(query.condition, condition_trend(query, trend), path)
    + of_expr(query.amount, trend, path)
}

fn of_expr(expr: Expr, trend: Trend, path: [Frozen<Query>]) -> List<Trigger> {
  claim are_under(path, result)
  claim every suspect: Suspect {
    if none_leads_to(suspect, result) { is_calm(expr, trend, path, suspect) }
  }

  match expr {
    :constant(_) | :cell(_) => []
    :binary(operator, left, right) => {
      (left_trend, right_trend) = trend.of_operands(operator)
      of_expr(left, left_trend, path) + of_expr(right, right_trend, path)
    }
    :negation(inner) => of_expr(inner, trend.reversed(), path)
    :subquery(query) => of_query(query, trend, path)
  }
}

// A total follows its condition, unless a negative amount could take it the other way.
fn condition_trend(query: Query, trend: Trend) -> Trend {
  if may_subtract(query) { :changes } else { trend }
}

fn may_subtract(query: Query) -> Bool {
  query.amount != one and not rules_out_negative(query.condition, query.amount)
}

// Looks for a test such as `amount > 0` among those that `and` joins.
fn rules_out_negative(condition: Expr, amount: Expr) -> Bool {
  match condition {
    :binary(:both, left, right) =>
      rules_out_negative(left, amount) or rules_out_negative(right, amount)
    :binary(:at_least | :equal, :cell(cell), :constant(:int(floor)))
      | :binary(:at_most | :equal, :constant(:int(floor)), :cell(cell)) =>
        floor >= 0 and amount == :cell(cell)
    :binary(:greater, :cell(cell), :constant(:int(below)))
      | :binary(:less, :constant(:int(below)), :cell(cell)) => below >= -1 and amount == :cell(cell)
    else => false
  }
}

fn of_source(query: Query, source: Source, trend: Trend, path: [Frozen<Query>]) -> List<Trigger> {
  claim are_under(path, result)
  claim every suspect: Suspect {
    if none_leads_to(suspect, result) { is_source_calm(query, source, trend, path, suspect) }
  }

  if trend == :changes {
    return of_source(query, source, :rises, path) + of_source(query, source, :falls, path)
  }

  of_side(:after, query, source, trend, path) + of_side(:before, query, source, trend, path)
}

// Returns one trigger, or none if no row could fire it. `trend` is `rises` or `falls`.
fn of_side(
  side: Side,
  query: Query,
  source: Source,
  trend: Trend,
  path: [Frozen<Query>],
) -> List<Trigger> {
  claim are_under(path, result)
  claim every suspect: Suspect {
    if none_leads_to(suspect, result) { is_side_calm(side, query, source, trend, path, suspect) }
  }

  filter = implied(harmful_match(side, query, trend), true, only_slot(source.slot))

  // The filter lets through the row of any harmful match.
  prove every view: View {
    if view.meets(harmful_match(side, query, trend)) {
      holds(answer_on(filter, values_of(bound(view.bindings, source.slot), view.side)))
    }
  } by {
    needs_one_row(filter, source.slot, view)
  }

  if filter == impossible { return [] }

  watches = watches_in(query.condition, toward(side), source.slot)
    + watches_in(query.amount, trend, source.slot)
  [Trigger { source, side, filter, watches, path }]
}

// The condition for a match that moves the total this way if it's only there on this side.
fn harmful_match(side: Side, query: Query, trend: Trend) -> Expr {
  is_positive = (side == :after) == (trend == :rises)
  if not is_positive and not may_subtract(query) { return impossible }

  :binary(
    :both,
    query.condition,
    :binary(if is_positive { :greater } else { :less }, query.amount, zero),
  )
}

// How a condition moves if it's only true on this side.
fn toward(side: Side) -> Trend {
  if side == :after { :rises } else { :falls }
}

// Each watch is as large as it can be, so a score that drops from 90 to 70 doesn't move
// `score >= 60`.
fn watches_in(expr: Expr, trend: Trend, slot: Size) -> List<Watch> {
  claim every change: Change {
    if moves_none(result, change) { is_steady(expr, trend, slot, change) }
  }

  if is_within(expr, no_slots) { return [] }
  if is_within(expr, only_slot(slot)) { return [Watch { expr, trend }] }

  match expr {
    :constant(_) | :cell(_) => []
    :binary(operator, left, right) => {
      (left_trend, right_trend) = trend.of_operands(operator)
      watches_in(left, left_trend, slot) + watches_in(right, right_trend, slot)
    }
    :negation(inner) => watches_in(inner, trend.reversed(), slot)
    :subquery(query) => {
      watches_in(query.condition, condition_trend(query, trend), slot)
        + watches_in(query.amount, trend, slot)
    }
  }
}
