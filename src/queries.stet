// Queries whose names have been looked up, and whose kinds agree.
//
// Each table that a query names gets a slot, which holds one of its rows at a time. Slots are a
// stack: a subquery's come straight after those of the queries around it.
import ./conditions { answer_on }
import ./meaning { View, holds }
import ./tables { Schema }
import ./values { Kind, Operator, Value, not_precedence }

// One mention of a table. `table` is its position in the database. Unless it `has_alias`, its
// `alias` is the table's name.
pub data Source { slot: Size, table: Size, alias: Text, has_alias: Bool, schema: Frozen<Schema> }

// A column of the row in a slot. Its `name` includes the alias, as in `r.capacity`.
pub data Cell { slot: Size, position: Size, kind: Kind, name: Text }

pub type Expr =
  | constant(Value)
  | cell(Cell)
  | binary(Operator, Expr, Expr)
  | negation(Expr)
  | subquery(Frozen<Query>)

// A match is a row for each source, such that the condition holds. A subquery's value is either
// whether it has a match, or the total of `amount` over its matches, so a count has an amount of 1.
pub data Query {
  id: Size,  // This tells apart the queries of one statement or rule.
  aggregate: Aggregate,
  first_slot: Size,
  sources: List<Source>,
  condition: Expr,
  amount: Expr,
  inputs: List<Cell>,  // These are the cells of enclosing queries that it reads.
  plan: Plan,
}
  where (aggregate is :total or amount is :constant(:int(1)))
    and (every at, source in sources { source.slot == first_slot + at })
    and condition.nests_at(first_slot + sources.size)
    and amount.nests_at(first_slot + sources.size)

pub fn Query.end_slot(self) -> Int { @first_slot + @sources.size }

pub type Aggregate = exists | total

// How to find matches, as nested loops. `tests` need only the slots that were filled beforehand.
pub data Plan { tests: List<Expr>, steps: List<Step> }

// Fills a slot with each row that any of the lookups finds, once, if it passes `tests`.
pub data Step { source: Source, lookups: List<Lookup>, tests: List<Expr> }

// Finds the rows that have the values of `key` in `columns`. With no columns, it scans the table.
pub data Lookup { columns: List<Int>, key: List<Expr> }

// Returns all that the step's lookups evaluate.
pub fn Step.keys(self) -> List<Expr> { @lookups.flat_map(lookup => copy lookup.key) }

pub const always = Expr.constant(:bool(true))
pub const impossible = Expr.constant(:bool(false))
pub const zero = Expr.constant(:int(0))
pub const one = Expr.constant(:int(1))

// Returns the cells that the value depends on, which leaves out its subqueries' own.
pub fn Expr.cells(self) -> List<Cell> {
  match self {
    :constant(_) => []
    :cell(cell) => [cell]
    :binary(_, left, right) => left.cells() + right.cells()
    :negation(inner) => inner.cells()
    :subquery(query) => query.inputs
  }
}

// Returns whether this is the first slot of each subquery that isn't inside another.
pub fn Expr.nests_at(self, slot: Int) -> Bool {
  match self {
    :constant(_) | :cell(_) => true
    :binary(_, left, right) => left.nests_at(slot) and right.nests_at(slot)
    :negation(inner) => inner.nests_at(slot)
    :subquery(query) => query.first_slot == slot
  }
}

// Returns the parts that `and` joins.
pub fn Expr.conjuncts(self) -> List<Expr> {
  claim every view: View { view.meets_all(result) == view.meets(self) }
  claim every row: List<Value> {
    if holds(answer_on(self, row)) {
      every part in result { holds(answer_on(part, row)) }
    }
  }

  if self is :binary(:both, left, right) { return left.conjuncts() + right.conjuncts() }
  if self == always { [] } else { [self] }
}

// Returns the subqueries that aren't inside another.
pub fn Expr.subqueries(self) -> List<Frozen<Query>> {
  match self {
    :constant(_) | :cell(_) => []
    :binary(_, left, right) => left.subqueries() + right.subqueries()
    :negation(inner) => inner.subqueries()
    :subquery(query) => [query]
  }
}

pub fn Query.subqueries(self) -> List<Frozen<Query>> {
  @condition.subqueries() + @amount.subqueries()
}

pub Source is Shown {
  fn text(self) -> Text {
    if @alias == @schema.name { @alias } else { "{@schema.name} {@alias}" }
  }
}

pub Expr is Shown {
  fn text(self) -> Text {
    match self {
      :constant(value) => "{value}"
      :cell(cell) => cell.name
      :binary(operator, left, right) => {
        level = operator.precedence
        "{left.operand_text(level)} {operator.symbol} {right.operand_text(level + 1)}"
      }
      :negation(inner) => "not {inner.operand_text(not_precedence)}"
      :subquery(query) => query.text()
    }
  }
}

// Adds parentheses if this binds less tightly than `precedence`.
fn Expr.operand_text(self, precedence: Int) -> Text {
  is_loose = match self {
    :binary(operator, _, _) => operator.precedence < precedence
    :negation(_) => not_precedence < precedence
    :constant(_) | :cell(_) | :subquery(_) => false
  }

  if is_loose { "({self})" } else { "{self}" }
}

pub Query is Shown {
  fn text(self) -> Text {
    var text = match @aggregate {
      :exists => "exists (select *"
      :total => if @amount == one { "(select count(*)" } else { "(select sum({@amount})" }
    }

    if not @sources.is_empty() {
      text.add(" from {@sources.map(source => "{source}").join(", ")}")
    }

    if @condition != always { text.add(" where {@condition}") }
    text + ")"
  }
}

pub Step is Shown {
  fn text(self) -> Text {
    if @lookups.any(lookup => lookup.columns.is_empty()) { return "scan {@source}" }

    "look up {@source} {@lookups.map(lookup => lookup.text(@source.schema)).join(" or ")}"
  }
}

fn Lookup.text(self, schema: Schema) -> Text {
  var parts = List<Text>()
  for at, position in @columns { parts.push("{schema.columns[position].name} = {@key[at]}") }
  "by {parts.join(", ")}"
}
