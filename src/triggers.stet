// Works out which inserts, deletes and column changes could break a rule.
//
// Every query is a total over its matches, and a rule breaks when its own total rises from zero.
// That harmful trend is passed down through operators and subqueries, and turned round by the likes
// of `not`. A total can only rise if a match with a positive amount appears or grows, or one with a
// negative amount disappears or shrinks, and the other way round for a fall. Each table of each
// query gets a trigger for each of those ways that's possible.
import ./batches { Change, Side }
import ./conditions { implied, is_within, no_slots, only_slot, value_on }
import ./queries { Expr, Query, Source, impossible, one, zero }
import ./trends { Trend }

// A part of a rule that reads only one row, and the way that an update has to move it to do harm.
pub data Watch { expr: Expr, trend: Trend }

// One way in which a change to a row of `source` could break a rule.
pub data Trigger {
  source: Source,
  // With `after` the row could join a match, and with `before` it could leave one.
  side: Side,
  // The row has to pass this on that side.
  filter: Expr,
  // An update has to move one of these too.
  watches: List<Watch>,
  // The query that has the source, and then each query around that.
  path: List<Frozen<Query>>,
}

pub fn Trigger.fires(self, change: Change) -> Bool {
  row = change.row(@side) else return false
  if not value_on(@filter, row).is_true() { return false }

  (some(before), some(after)) = (change.before, change.after) else return true
  @watches.any(
    watch => watch.trend.is_seen(value_on(watch.expr, before), value_on(watch.expr, after))
  )
}

pub fn of_rule(rule: Frozen<Query>) -> List<Trigger> { of_query(rule, :rises) }

fn of_query(query: Frozen<Query>, trend: Trend) -> List<Trigger> {
  var found = List<Trigger>()
  for source in query.sources {
    if trend != :falls { found += of_source(query, source, :rises) }
    if trend != :rises { found += of_source(query, source, :falls) }
  }

  found += of_expr(query.condition, condition_trend(query, trend))
  found += of_expr(query.amount, trend)
  for edit trigger in found { trigger.path.push(query) }
  found
}

fn of_expr(expr: Expr, trend: Trend) -> List<Trigger> {
  match expr {
    :constant(_) | :cell(_) => []
    :binary(operator, left, right) => {
      (left_trend, right_trend) = trend.of_operands(operator)
      of_expr(left, left_trend) + of_expr(right, right_trend)
    }
    :negation(inner) => of_expr(inner, trend.reversed())
    :subquery(query) => of_query(query, trend)
  }
}

// A count follows its condition. A sum's amounts may be negative, so it can go either way.
fn condition_trend(query: Query, trend: Trend) -> Trend {
  if query.amount == one { trend } else { :changes }
}

// `trend` is `rises` or `falls`.
fn of_source(query: Query, source: Source, trend: Trend) -> List<Trigger> {
  sides = [trigger_on(:after, query, source, trend), trigger_on(:before, query, source, trend)]
  sides.filter(trigger => trigger.filter != impossible)
}

fn trigger_on(side: Side, query: Query, source: Source, trend: Trend) -> Trigger {
  is_positive = (side == :after) == (trend == :rises)
  has_sign = Expr.binary(if is_positive { :greater } else { :less }, query.amount, zero)
  filter = implied(:binary(:both, query.condition, has_sign), true, only_slot(source.slot))
  watches = watches_in(query.condition, if side == :after { :rises } else { :falls }, source.slot)
    + watches_in(query.amount, trend, source.slot)
  Trigger { source, side, filter, watches, path: [] }
}

// Each watch is as large as it can be, so a score that drops from 90 to 70 doesn't move
// `score >= 60`.
fn watches_in(expr: Expr, trend: Trend, slot: Size) -> List<Watch> {
  if is_within(expr, no_slots) { return [] }
  if is_within(expr, only_slot(slot)) { return [Watch { expr, trend }] }

  match expr {
    :constant(_) | :cell(_) => []
    :binary(operator, left, right) => {
      (left_trend, right_trend) = trend.of_operands(operator)
      watches_in(left, left_trend, slot) + watches_in(right, right_trend, slot)
    }
    :negation(inner) => watches_in(inner, trend.reversed(), slot)
    :subquery(query) => {
      watches_in(query.condition, condition_trend(query, trend), slot)
        + watches_in(query.amount, trend, slot)
    }
  }
}
