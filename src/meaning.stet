// What a query means, for claims: nested loops over every row, in exact arithmetic. None of this
// is built, and it calls none of the code that evaluates queries.
import ./batches { Change, Changes, Side }
import ./queries { Expr, Lookup, Plan, Query, Source, Step }
import ./values { Operator, Value }

// The database on both sides of a batch. Each table has a Change for every row, even one that's the
// same on both.
pub data History { tables: List<List<Change>> }

pub spec fn rows_of(history: History, table: Size) -> [Change] { history.tables.get(table) else [] }

// Any row that isn't among the changes is the same on both sides.
pub spec fn has_every_change(changes: Changes, history: History) -> Bool {
  every table: Size {
    every change in rows_of(history, table) {
      change.before == change.after or (changes.get(table) is some(listed) and listed.has(change))
    }
  }
}

// The row in each slot.
pub spec data Bindings { slots: SpecMap<Int, Change> }

pub spec fn bound(bindings: Bindings, slot: Size) -> Change {
  bindings.slots.get(slot) else Change { before: none, after: none }
}

pub spec fn bind(bindings: Bindings, slot: Size, change: Change) -> Bindings {
  Bindings { slots: bindings.slots.with_entry(slot, change) }
}

pub spec fn agree_below(end: Int, first: Bindings, second: Bindings) -> Bool {
  every slot: Size { slot >= end or bound(first, slot) == bound(second, slot) }
}

pub spec fn is_present(change: Change, side: Side) -> Bool {
  match side {
    :before => change.before is not none
    :after => change.after is not none
  }
}

pub spec fn values_of(change: Change, side: Side) -> [Value] {
  row = match side {
    :before => change.before
    :after => change.after
  }

  if row is some(values) { values.value } else { [] }
}

// Arithmetic on anything but numbers is `undefined`, which equals nothing. The resolver rules that
// out, but it lets an equation be rearranged without knowing what kinds its columns hold.
pub spec type Answer = int(Int) | text(Text) | bool(Bool) | undefined

pub spec fn exact(value: Value) -> Answer {
  match value {
    :int(number) => :int(number)
    :text(text) => :text(text)
    :bool(truth) => :bool(truth)
    :huge(huge) => :int(huge.number.value())
  }
}

pub proof fn equal_when_exact(first: Value, second: Value) {
  claim (first == second) == (exact(first) == exact(second))

  if first is :huge(a) and second is :huge(b) { a.number.equals_by_value(b.number) }
}

// The resolver rules out a missing column and an operand of the wrong kind, so the answers that
// these three give in those cases don't matter.
pub spec fn column_of(row: [Value], position: Int) -> Answer {
  if 0 <= position < row.size { exact(row[position]) } else { :bool(false) }
}

pub spec fn holds(answer: Answer) -> Bool { answer is :bool(true) }

spec fn number(answer: Answer) -> Int {
  if answer is :int(n) { n } else { 0 }
}

pub spec fn at_most(first: Answer, second: Answer) -> Bool {
  match (first, second) {
    (:int(a), :int(b)) => a <= b
    (:text(a), :text(b)) => a <= b
    (:bool(a), :bool(b)) => b or not a
    (:undefined, :undefined) => true
    else => false
  }
}

pub spec fn applied(operator: Operator, left: Answer, right: Answer) -> Answer {
  match operator {
    :either => :bool(holds(left) or holds(right))
    :both => :bool(holds(left) and holds(right))
    :equal => :bool(left == right and left != :undefined)
    :unequal => :bool(left != right or left == :undefined)
    :at_most => :bool(at_most(left, right))
    :at_least => :bool(at_most(right, left))
    :less => :bool(not at_most(right, left))
    :greater => :bool(not at_most(left, right))
    :plus => if left is :int(a) and right is :int(b) { :int(a + b) } else { :undefined }
    :minus => if left is :int(a) and right is :int(b) { :int(a - b) } else { :undefined }
  }
}

pub spec fn answer_of(expr: Expr, history: History, side: Side, bindings: Bindings) -> Answer {
  decreases (height(expr), 0, 0)

  match expr {
    :constant(value) => exact(value)
    :cell(cell) => column_of(values_of(bound(bindings, cell.slot), side), cell.position)
    :binary(operator, left, right) => applied(
      operator,
      answer_of(left, history, side, bindings),
      answer_of(right, history, side, bindings),
    )
    :negation(inner) => :bool(not holds(answer_of(inner, history, side, bindings)))
    :subquery(query) => {
      total = total_from(0, query, history, side, bindings)
      if query.aggregate is :exists { :bool(total > 0) } else { :int(total) }
    }
  }
}

// Adds up the amounts of a query's matches, with the sources before `next` already bound.
pub spec fn total_from(
  next: Int,
  query: Query,
  history: History,
  side: Side,
  bindings: Bindings,
) -> Int {
  decreases (query_height(query), 2 * max(query.sources.size - next, 0), 0)

  if query.sources.get(next) is some(source) {
    return total_over(rows_of(history, source.table), next, query, history, side, bindings)
  }

  is_match = are_present(query, side, bindings)
    and holds(answer_of(query.condition, history, side, bindings))
  if is_match { number(answer_of(query.amount, history, side, bindings)) } else { 0 }
}

// The same, with the source at `next` bound to each of these rows in turn.
pub spec fn total_over(
  rows: [Change],
  next: Int,
  query: Query,
  history: History,
  side: Side,
  bindings: Bindings,
) -> Int {
  decreases (query_height(query), max(2 * (query.sources.size - next) - 1, 0), rows.size)

  (some(row), some(source)) = (rows.first(), query.sources.get(next)) else return 0
  total_from(next + 1, query, history, side, bind(bindings, source.slot, row))
    + total_over(rows[1..], next, query, history, side, bindings)
}

pub spec fn are_present(query: Query, side: Side, bindings: Bindings) -> Bool {
  every source in query.sources { is_present(bound(bindings, source.slot), side) }
}

pub spec fn no_bindings() -> Bindings { Bindings { slots: SpecMap<Int, Change>() } }

// How many rows a rule returns when it's run in full.
pub spec fn violations(rule: Query, history: History, side: Side) -> Int {
  total_from(0, rule, history, side, no_bindings())
}

// Some rows, as they are on one side of a batch.
pub spec data View { history: History, side: Side, bindings: Bindings }

pub spec fn View.of_rows(self, bindings: Bindings) -> View { View { ..self, bindings } }

pub spec fn View.other_side(self) -> View { View { ..self, side: @side.other() } }

// The source's slot holds a row that its table has on this side.
pub spec fn View.has_row(self, source: Source) -> Bool {
  change = bound(@bindings, source.slot)
  rows_of(@history, source.table).has(change) and is_present(change, @side)
}

pub spec fn View.has_rows(self, sources: [Source]) -> Bool {
  every source in sources { @has_row(source) }
}

pub spec fn View.matches(self, query: Query) -> Bool {
  @has_rows(query.sources) and @meets(query.condition)
}

pub spec fn View.answer(self, expr: Expr) -> Answer { answer_of(expr, @history, @side, @bindings) }

pub spec fn View.meets(self, condition: Expr) -> Bool { holds(@answer(condition)) }

pub spec fn View.meets_all(self, tests: [Expr]) -> Bool {
  every test in tests { @meets(test) }
}

pub spec fn View.column(self, slot: Size, position: Int) -> Answer {
  column_of(values_of(bound(@bindings, slot), @side), position)
}

// The lookup finds the row that's in this slot.
pub spec fn View.is_found_by(self, lookup: Lookup, slot: Size) -> Bool {
  lookup.key.size == lookup.columns.size
    and every at, position in lookup.columns { @column(slot, position) == @answer(lookup.key[at]) }
}

pub spec fn View.is_found_by_any(self, lookups: [Lookup], slot: Size) -> Bool {
  any lookup in lookups { @is_found_by(lookup, slot) }
}

// One of the step's lookups finds the row that's in its slot, and its tests pass.
pub spec fn View.passes_step(self, step: Step) -> Bool {
  @meets_all(step.tests) and @is_found_by_any(step.lookups, step.source.slot)
}

pub spec fn View.passes(self, plan: Plan) -> Bool {
  @meets_all(plan.tests) and every step in plan.steps { @passes_step(step) }
}

// Rows for the slots below `end`, followed through a batch.
pub spec data Suspect { history: History, bindings: Bindings, end: Int }

pub spec fn Suspect.on(self, side: Side) -> View {
  View { history: @history, side, bindings: @bindings }
}

// The view has these rows, and any at all in later slots.
pub spec fn Suspect.is_in(self, view: View) -> Bool {
  identical(view.history, @history) and agree_below(@end, @bindings, view.bindings)
}

// It has a row for each of the rule's tables and no more. The rule returns them after the batch,
// and didn't before.
pub spec fn Suspect.newly_violates(self, rule: Query) -> Bool {
  rule.aggregate is :exists
    and rule.first_slot == 0
    and @end == rule.end_slot()
    and (every slot: Size { slot < @end or not @bindings.slots.has(slot) })
    and @on(:after).matches(rule)
    and not @on(:before).matches(rule)
}

// This shows that a recursion over expressions ends.
pub spec fn height(expr: Expr) -> Int {
  claim result >= 0

  match expr {
    :constant(_) | :cell(_) => 0
    :binary(_, left, right) => 1 + height(left) + height(right)
    :negation(inner) => 1 + height(inner)
    :subquery(query) => 2 + height(query.condition) + height(query.amount)
  }
}

pub spec fn query_height(query: Query) -> Int { 1 + height(query.condition) + height(query.amount) }
