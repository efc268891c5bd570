// Runs plans and evaluates expressions.
import ./memos { Memo }
import ./probes { Probe, Records }
import ./queries { Expr, Plan, Query, Step }
import ./tables { Row, Table, comes_before }
import ./values { Value }

// A row for each of a query's sources.
pub type Match = List<Row>

// Builds any index that the plan or its subqueries need. An index is kept up to date from then on.
pub fn prepare(edit tables: List<Table>, plan: Plan) {
  for test in plan.tests { prepare_expr(edit tables, test) }
  for step in plan.steps {
    for lookup in step.lookups { tables[step.source.table].ensure_index(lookup.columns) }
    for expr in step.keys() + step.tests { prepare_expr(edit tables, expr) }
  }
}

pub fn prepare_expr(edit tables: List<Table>, expr: Expr) {
  for query in expr.subqueries() {
    prepare(edit tables, query.plan)
    prepare_expr(edit tables, query.amount)
  }
}

// A search remembers the values of subqueries, by their ids and inputs. So it's only good for one
// statement or rule. Each subquery has its own memo, so that one can't crowd out another.
pub type Search {
  records: Records,
  pub readonly memo_limit: Int,
  slots: List<Row?> = [],
  known: Map<Size, Memo<List<Value>, Value>> = Map(),
  pub readonly rows_read: Int = 0,
}

pub fn Search.new(tables: [Table]) -> Search {
  memo_limit = memos.limit_for(tables.sum(table => table.rows.size))
  Search { records: Records { tables }, memo_limit }
}

pub fn Search.for_check(take records: Records, memo_limit: Int) -> Search {
  Search { records, memo_limit }
}

pub fn Search.fill(edit self, slot: Size, row: Row) {
  @slots.grow_to(slot + 1, none)
  @slots[slot] = row
}

pub fn Search.fill_match(edit self, query: Query, rows: Match) {
  for at, source in query.sources { @fill(source.slot, rows[at]) }
}

pub fn Search.row(self, slot: Size) -> read Row {
  @slots[slot] else panic("a slot is filled before it's read")
}

// Returns the rows that are now in a query's slots.
pub fn Search.current(self, query: Query) -> Match {
  query.sources.map(source => copy @row(source.slot))
}

// Returns the query's matches in order. It stops looking once it has `limit` of them.
pub fn Search.matches(edit self, query: Query, limit: Int = Int.max_value()) -> List<Match> {
  var found = List<Match>()
  _ = @visit(query.plan, (edit search) => {
    found.push(search.current(query))
    found.size < limit
  })

  sort_matches(edit found)
  found
}

pub fn sort_matches(edit matches: List<Match>) {
  matches.sort_with((first, second) => {
    for at, row in first {
      if row != second[at] { return comes_before(row, second[at]) }
    }

    false
  })
}

// Calls `visitor` with the slots filled by each of the plan's matches.
pub fn Search.for_each(edit self, plan: Plan, visitor: fn(edit Search)) {
  _ = @visit(plan, (edit search) => {
    visitor(edit search)
    true
  })
}

// Like `for_each`, but stops as soon as `visitor` returns false, and returns whether it got to the
// end. So do the other `visit` methods.
fn Search.visit(edit self, plan: Plan, visitor: fn(edit Search) -> Bool) -> Bool {
  not @passes(plan.tests) or @visit_steps(plan.steps, visitor)
}

fn Search.visit_steps(edit self, steps: [Step], visitor: fn(edit Search) -> Bool) -> Bool {
  step = steps.first() else return visitor(edit self)
  @visit_lookups(step, (edit search, probe) => {
    search.visit_rows(probe, (edit found) => found.visit_steps(steps[1..], visitor))
  })
}

// This and `visit_rows` are the two loops of a join, here and in a check's walk.
pub inline fn Search.visit_lookups(
  edit self,
  step: Step,
  visitor: fn(edit Search, Probe) -> Bool,
) -> Bool {
  var earlier_keys = List<List<Value>>()
  for way, lookup in step.lookups {
    key = lookup.key.map(expr => @value(expr))
    if not visitor(edit self, Probe { step, way, key, earlier_keys }) { return false }
    if way + 1 < step.lookups.size { earlier_keys.push(key) }
  }

  true
}

// Calls `visitor` with the step's slot filled by each of the probe's rows that passes its tests.
pub inline fn Search.visit_rows(
  edit self,
  probe: Probe,
  shortlist: Frozen<List<Row>>? = none,
  visitor: fn(edit Search) -> Bool,
) -> Bool {
  records = @records
  probe.visit(records, shortlist, row => {
    @rows_read += 1
    @fill(probe.step.source.slot, row)
    not @passes(probe.step.tests) or visitor(edit self)
  })
}

pub fn Search.passes(edit self, tests: [Expr]) -> Bool { tests.all(test => @value(test).is_true()) }

pub fn Search.value(edit self, expr: Expr) -> Value {
  match expr {
    :constant(value) => value
    :cell(cell) => @row(cell.slot)[cell.position]
    :negation(inner) => :bool(not @value(inner).is_true())
    :binary(:both, left, right) => :bool(@value(left).is_true() and @value(right).is_true())
    :binary(:either, left, right) => :bool(@value(left).is_true() or @value(right).is_true())
    :binary(operator, left, right) => operator.apply(@value(left), @value(right))
    :subquery(query) => {
      inputs = query.inputs.map(cell => copy @row(cell.slot)[cell.position])
      if @known.get(query.id) is some(memo) and memo.get(inputs) is some(answer) { return answer }

      answer = @aggregate(query)
      _ = @known.get_or_insert(query.id, Memo(@memo_limit)).put(inputs, answer)
      answer
    }
  }
}

// Returns the subqueries that `value` comes to as it reads from the left, but none inside those.
pub fn Search.subqueries_reached(edit self, expr: Expr) -> List<Frozen<Query>> {
  match expr {
    :constant(_) | :cell(_) => []
    :negation(inner) => @subqueries_reached(inner)
    :binary(:both, left, _) if not @value(left).is_true() => @subqueries_reached(left)
    :binary(:either, left, _) if @value(left).is_true() => @subqueries_reached(left)
    :binary(_, left, right) => @subqueries_reached(left) + @subqueries_reached(right)
    :subquery(query) => [query]
  }
}

fn Search.aggregate(edit self, query: Query) -> Value {
  match query.aggregate {
    :exists => :bool(not @visit(query.plan, (edit _) => false))
    :total => {
      var total = Value.int(0)
      @for_each(query.plan, (edit search) => total = total.plus(search.value(query.amount)))
      total
    }
  }
}
