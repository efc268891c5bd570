// A plain model of a database, which runs a rule in full by nested loops over lists. It shares no
// code with the engine.

// Every value is a number here. A bool is 1 or 0, and a text is its place in `texts`, from -1.
pub type Kind = int | text | bool

// These are in the order of their bytes.
const texts: List<Text> = ["''", "'Z'", "'Z''s'", "'é'"]

pub fn Kind.literal(self, value: Int) -> Text {
  match self {
    :int => "{value}"
    :text => texts[value + 1]
    :bool => "{value == 1}"
  }
}

// Each of three tables has the columns c0, c1 and c2.
pub type Record = [Int; 3]
pub type State = List<List<Record>>

// `key` is empty if the table has no primary key.
pub data Shape { kinds: [Kind; 3], key: List<Int> }

pub const numbers_by_id = Shape { kinds: [:int, :int, :int], key: [0] }

pub fn Shape.key_columns(self) -> List<Int> {
  if @key.is_empty() { [0, 1, 2] } else { @key }
}

pub fn Shape.key_of(self, record: Record) -> List<Int> {
  @key_columns().map(column => record[column])
}

pub fn Shape.has_duplicate(self, records: [Record]) -> Bool {
  Set.of(records.map(record => @key_of(record))).size < records.size
}

pub fn Shape.tuple(self, record: Record) -> Text {
  "({List.filled_by(3, at => @kinds[at].literal(record[at])).join(", ")})"
}

pub fn Shape.definition(self, table: Int) -> Text {
  var parts = List.filled_by(3, at => "c{at} {@kinds[at].name}")
  if not @key.is_empty() {
    parts.push("primary key ({@key.map(at => "c{at}").join(", ")})")
  }

  "create table t{table} ({parts.join(", ")});"
}

// A `row` counts the tables that are named around it, outermost first.
pub type Formula =
  | literal(Kind, Int)
  | column(row: Int, column: Int)
  | operation(Text, Formula, Formula)
  | negated(Formula)
  | exists(List<Int>, Formula)
  | count(List<Int>, Formula)
  | sum(List<Int>, Formula, amount: Formula)

pub data Assertion { tables: List<Int>, condition: Formula }

fn matches(
  state: State,
  rows: List<Record>,
  tables: [Int],
  condition: Formula,
) -> List<List<Record>> {
  [first, ..] = tables else return if value(state, rows, condition) == 1 { [rows] } else { [] }
  state[first].flat_map(record => matches(state, rows + [record], tables[1..], condition))
}

pub fn value(state: State, rows: List<Record>, formula: Formula) -> Int {
  match formula {
    :literal(_, n) => n
    :column(row, column) => rows[row][column]
    :operation(symbol, left, right) =>
      operate(symbol, value(state, rows, left), value(state, rows, right))
    :negated(inner) => 1 - value(state, rows, inner)
    :exists(tables, condition) => min(matches(state, rows, tables, condition).size, 1)
    :count(tables, condition) => matches(state, rows, tables, condition).size
    :sum(tables, condition, amount) =>
      matches(state, rows, tables, condition).sum(found => value(state, found, amount))
  }
}

fn operate(symbol: Str, a: Int, b: Int) -> Int {
  match symbol {
    "+" => a + b
    "-" => a - b
    "and" => min(a, b)
    "or" => max(a, b)
    "=" => Int(a == b)
    "<>" => Int(a != b)
    "<" => Int(a < b)
    "<=" => Int(a <= b)
    ">" => Int(a > b)
    ">=" => Int(a >= b)
    else => panic("no other operator is drawn")
  }
}

// `width` is the number of tables that are named around the formula.
pub fn sql(formula: Formula, width: Int) -> Text {
  match formula {
    :literal(kind, n) => kind.literal(n)
    :column(row, column) => "r{row}.c{column}"
    :operation(symbol, left, right) => "({sql(left, width)} {symbol} {sql(right, width)})"
    :negated(inner) => "(not {sql(inner, width)})"
    :exists(tables, condition) => "exists (select * {clauses(tables, condition, width)})"
    :count(tables, condition) => "(select count(*) {clauses(tables, condition, width)})"
    :sum(tables, condition, amount) =>
      "(select sum({sql(amount, width + tables.size)}) {clauses(tables, condition, width)})"
  }
}

fn clauses(tables: [Int], condition: Formula, width: Int) -> Text {
  sources = List.filled_by(tables.size, at => "t{tables[at]} r{width + at}").join(", ")
  from = if tables.is_empty() { "" } else { "from {sources} " }
  "{from}where {sql(condition, width + tables.size)}"
}

pub fn Assertion.violations(self, state: State) -> List<List<Record>> {
  matches(state, [], @tables, @condition).sorted()
}

pub fn Assertion.names(self, table: Int, column: Int) -> Bool {
  has_column(@condition, @tables, table, column)
}

// `around` has the table of each row.
fn has_column(formula: Formula, around: List<Int>, table: Int, column: Int) -> Bool {
  match formula {
    :literal(_, _) => false
    :column(row, position) => around[row] == table and position == column
    :operation(_, left, right) =>
      has_column(left, around, table, column) or has_column(right, around, table, column)
    :negated(inner) => has_column(inner, around, table, column)
    :exists(tables, inner) | :count(tables, inner) =>
      has_column(inner, around + tables, table, column)
    :sum(tables, inner, amount) => has_column(inner, around + tables, table, column)
      or has_column(amount, around + tables, table, column)
  }
}

pub fn Assertion.select(self) -> Text { "select * {clauses(@tables, @condition, 0)};" }

// What a rejection has to show: the first violations, and under each the value and the first
// matches of each subquery that's reached by reading from the left.
pub data Explainer { shapes: List<Shape>, state: State, shown: Size }

pub fn Explainer.evidence(self, rule: Assertion) -> Text {
  @listing([], rule.tables, rule.condition, [])
}

fn Explainer.listing(
  self,
  outer: List<Record>,
  tables: [Int],
  condition: Formula,
  amounts: [Formula],
) -> Text {
  found = matches(@state, outer, tables, condition).sorted()
  items = found.first_items(@shown).map(rows => {
    own = List.filled_by(tables.size, at => @shapes[tables[at]].tuple(rows[outer.size + at]))
    (own + ([condition] + amounts).flat_map(part => @findings(rows, part))).join(" ")
  })

  "{found.size} [{items.join("; ")}]"
}

fn Explainer.findings(self, rows: List<Record>, formula: Formula) -> List<Text> {
  (kind, listing) = match formula {
    :literal(_, _) | :column(_, _) => return []
    :operation("and", left, _) if value(@state, rows, left) == 0 => return @findings(rows, left)
    :operation("or", left, _) if value(@state, rows, left) == 1 => return @findings(rows, left)
    :operation(_, left, right) => return @findings(rows, left) + @findings(rows, right)
    :negated(inner) => return @findings(rows, inner)
    :exists(tables, condition) => (Kind.bool, @listing(rows, tables, condition, []))
    :count(tables, condition) => (Kind.int, @listing(rows, tables, condition, []))
    :sum(tables, condition, amount) => (Kind.int, @listing(rows, tables, condition, [amount]))
  }

  ["{kind.literal(value(@state, rows, formula))} from {listing}"]
}
