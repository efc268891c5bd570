// Compares the engine with a model that runs a rule in full, by nested loops over plain lists. The
// rules, the data and the batches are random, and the model shares no code with the engine.
import random { Rng }
import system { FakeDisk }
import ./batches { Change, Changes }
import ./engine { Engine, Rejection }
import ./fixtures { parse }
import ./tables { Row }
import ./values { Value }

with Fs, Disk, FileInfo, FileControl = FakeDisk.new()

// Each of three tables has the columns c0, c1 and c2, and c0 is its key.
type Record = [Int; 3]
type State = List<List<Record>>

// A condition is 1 or 0. A `row` counts the tables that are named around it, outermost first.
type Formula =
  | number(Int)
  | column(row: Int, column: Int)
  | operation(Text, Formula, Formula)
  | negated(Formula)
  | exists(List<Int>, Formula)
  | count(List<Int>, Formula)
  | sum(List<Int>, Formula, amount: Formula)

data Assertion { tables: List<Int>, condition: Formula }

fn matches(
  state: State,
  rows: List<Record>,
  tables: [Int],
  condition: Formula,
) -> List<List<Record>> {
  [first, ..] = tables else return if value(state, rows, condition) == 1 { [rows] } else { [] }
  state[first].flat_map(record => matches(state, rows + [record], tables[1..], condition))
}

fn value(state: State, rows: List<Record>, formula: Formula) -> Int {
  match formula {
    :number(n) => n
    :column(row, column) => rows[row][column]
    :operation(symbol, left, right) =>
      operate(symbol, value(state, rows, left), value(state, rows, right))
    :negated(inner) => 1 - value(state, rows, inner)
    :exists(tables, condition) => min(matches(state, rows, tables, condition).size, 1)
    :count(tables, condition) => matches(state, rows, tables, condition).size
    :sum(tables, condition, amount) =>
      matches(state, rows, tables, condition).sum(found => value(state, found, amount))
  }
}

fn operate(symbol: Str, a: Int, b: Int) -> Int {
  match symbol {
    "+" => a + b
    "-" => a - b
    "and" => min(a, b)
    "or" => max(a, b)
    "=" => Int(a == b)
    "<>" => Int(a != b)
    "<" => Int(a < b)
    "<=" => Int(a <= b)
    ">" => Int(a > b)
    ">=" => Int(a >= b)
    else => panic("no other operator is drawn")
  }
}

// `width` is the number of tables that are named around the formula.
fn sql(formula: Formula, width: Int) -> Text {
  match formula {
    :number(n) => "{n}"
    :column(row, column) => "r{row}.c{column}"
    :operation(symbol, left, right) => "({sql(left, width)} {symbol} {sql(right, width)})"
    :negated(inner) => "(not {sql(inner, width)})"
    :exists(tables, condition) => "exists (select * {clauses(tables, condition, width)})"
    :count(tables, condition) => "(select count(*) {clauses(tables, condition, width)})"
    :sum(tables, condition, amount) =>
      "(select sum({sql(amount, width + tables.size)}) {clauses(tables, condition, width)})"
  }
}

fn clauses(tables: [Int], condition: Formula, width: Int) -> Text {
  sources = List.filled_by(tables.size, at => "t{tables[at]} r{width + at}").join(", ")
  "from {sources} where {sql(condition, width + tables.size)}"
}

const comparisons: List<Text> = ["=", "<>", "<", "<=", ">", ">="]

fn draw_value(edit rng: Rng) -> Int { rng.below(4) - 1 }

fn draw_record(edit rng: Rng, key: Int) -> Record {
  [key, draw_value(edit rng), draw_value(edit rng)]
}

fn draw_column(edit rng: Rng, width: Int) -> Formula { :column(rng.below(width), rng.below(3)) }

fn draw_state(edit rng: Rng) -> State {
  List.filled_by(
    3,
    _ => [-1, 0, 1, 2].filter(_ => rng.below(3) > 0).map(key => draw_record(edit rng, key)),
  )
}

// Most tables are joined by an equality, as in a real rule.
fn draw_query(edit rng: Rng, width: Int, depth: Int) -> Assertion {
  tables = List.filled_by(1 + rng.below(2), _ => rng.below(3))
  var condition = draw_condition(edit rng, width + tables.size, depth)
  for row in max(width, 1)..width + tables.size {
    if rng.below(5) == 0 { continue }
    join = Formula.operation("=", :column(row, rng.below(3)), draw_column(edit rng, row))
    condition = :operation("and", join, condition)
  }

  Assertion { tables, condition }
}

fn draw_condition(edit rng: Rng, width: Int, depth: Int) -> Formula {
  match if depth == 0 { 0 } else { rng.below(8) } {
    0..=2 => :operation(
      comparisons[rng.below(6)],
      draw_number(edit rng, width, depth),
      draw_number(edit rng, width, depth / 2),
    )
    3..=4 => :operation(
      if rng.below(2) == 0 { "and" } else { "or" },
      draw_condition(edit rng, width, depth - 1),
      draw_condition(edit rng, width, depth - 1),
    )
    5 => :negated(draw_condition(edit rng, width, depth - 1))
    else => {
      query = draw_query(edit rng, width, depth - 1)
      found = Formula.exists(query.tables, query.condition)
      if rng.below(3) == 0 { found } else { :negated(found) }
    }
  }
}

fn draw_number(edit rng: Rng, width: Int, depth: Int) -> Formula {
  match rng.below(if depth == 0 { 3 } else { 7 }) {
    0 => :number(draw_value(edit rng))
    1..=2 => draw_column(edit rng, width)
    3 => :operation(
      if rng.below(2) == 0 { "+" } else { "-" },
      draw_number(edit rng, width, depth - 1),
      draw_number(edit rng, width, depth - 1),
    )
    else => {
      query = draw_query(edit rng, width, depth - 1)
      if rng.below(2) == 0 { return :count(query.tables, query.condition) }
      :sum(
        query.tables,
        query.condition,
        draw_number(edit rng, width + query.tables.size, depth - 1),
      )
    }
  }
}

fn Assertion.violations(self, state: State) -> List<List<Record>> {
  matches(state, [], @tables, @condition).sorted()
}

// Makes one edit to the state, and returns a statement that does the same.
fn draw_edit(edit rng: Rng, edit state: State) -> Text {
  table = rng.below(3)
  key = draw_value(edit rng)
  edit records = state[table]
  at = records.find_where(record => record[0] == key) else {
    record = draw_record(edit rng, key)
    records.push(record)
    return insertion(table, record)
  }

  (column, new_value) = (rng.below(4), draw_value(edit rng))
  if column == 3 or (column == 0 and records.any(record => record[0] == new_value)) {
    records.remove(at)
    return "delete from t{table} where c0 = {key};"
  }

  records[at][column] = new_value
  "update t{table} set c{column} = {new_value} where c0 = {key};"
}

fn insertion(table: Int, record: Record) -> Text {
  "insert into t{table} values ({record[0]}, {record[1]}, {record[2]});"
}

// Runs one statement, and returns the violations that it was rejected for.
fn Engine.run(edit self, text: Str) -> List<List<Record>> {
  shown = 16  // Two tables of four rows can't have more matches than this.
  match parse(text) {
    :create_table(definition) => @create_table(definition)
    :create_rule(definition) => @create_rule(definition, shown)
    :write(write) => @write(write)
    :commit => _ = @commit(shown)
    else => panic("the model makes no other statement")
  } catch Rejection(rejection) {
    witnesses = rejection.breaches[0].evidence.witnesses
    expect not witnesses.is_empty()
    return witnesses.map(witness => witness.rows.map(row => [
      Int(row[0].number()),
      Int(row[1].number()),
      Int(row[2].number()),
    ]))
  }

  []
}

fn engine_with(state: State, folder: Path) -> Engine {
  var opened = engine.open(folder)
  for table, records in state {
    _ = opened.run("create table t{table} (c0 int, c1 int, c2 int, primary key (c0));")
    for record in records { _ = opened.run(insertion(table, record)) }
    _ = opened.run("commit;")
  }

  opened
}

// Offers rules that some state breaks, until the engine accepts one.
fn install_rule(edit rng: Rng, edit opened: Engine, state: State) -> (Assertion, Text) {
  loop {
    rule = draw_query(edit rng, 0, 1 + rng.below(3))
    if rule.violations(draw_state(edit rng)).is_empty() { continue }

    text = "create rule drawn as select * {clauses(rule.tables, rule.condition, 0)};"
    expected = rule.violations(state)
    expect (text, opened.run(text)) == (text, expected)
    if expected.is_empty() { return (rule, text) }
  }
}

fn play(edit rng: Rng, folder: Path) {
  var state = draw_state(edit rng), opened = engine_with(state, folder)
  (rule, text) = install_rule(edit rng, edit opened, state)
  for _ in 0..40 {
    var proposed = state
    edits = List.filled_by(1 + rng.below(4), _ => draw_edit(edit rng, edit proposed))
    for statement in edits { _ = opened.run(statement) }

    story = "{text} on {state}: {edits.join(" ")}"
    expected = rule.violations(proposed)
    expect (story, opened.run("commit;")) == (story, expected)
    if expected.is_empty() { state = proposed }
  }
}

test "a batch or a rule is rejected for exactly the violations that a full run finds" (seed: u32) {
  set_time_limit(120s)
  var rng = random.new(seed)
  for round in 0..10 { play(edit rng, "db{round}") }
}

// Every table with up to two rows whose values are 0 or 1.
fn small_tables() -> List<List<Record>> {
  var all: List<List<Record>> = [[]]
  for key in 0..2 {
    all = all.flat_map(rows => [copy rows] + List.filled_by(4, n => rows + [[key, n / 2, n % 2]]))
  }

  all
}

// Returns the row that's gone and the row that's new, if the tables differ by one edit.
fn single_edit(before: List<Record>, after: List<Record>) -> (Record?, Record?)? {
  (gone, added) =
    (before.filter(row => not after.has(row)), after.filter(row => not before.has(row)))
  if before == after or gone.size > 1 or added.size > 1 { return none }
  (copy gone.first(), copy added.first())
}

// Tries every edit in every small state that passes the rule, and says which ever break it.
fn harmful_edits(rule: Assertion, table: Int) -> Map<(Record?, Record?), Bool> {
  var found = Map<(Record?, Record?), Bool>()
  choices = small_tables()
  for other in choices {
    passes = choices.map(
      rows => rule.violations(if table == 0 { [rows, other] } else { [other, rows] }).is_empty()
    )
    for from, before in choices {
      for to, after in choices {
        edit is_harmful = found.get_or_insert(single_edit(before, after) else continue, false)
        if passes[from] and not passes[to] { is_harmful = true }
      }
    }
  }

  found
}

fn and_also(first: Formula, second: Formula) -> Formula { :operation("and", first, second) }

// A foreign key, a prerequisite, an exclusion and a capacity.
fn typical_rules() -> List<Assertion> {
  refers = Formula.operation("=", :column(1, 0), :column(0, 1))
  passed = and_also(refers, :operation(">=", :column(1, 1), :number(1)))
  members = Formula.count([1], :operation("=", :column(1, 1), :column(0, 0)))
  [
    Assertion { tables: [0], condition: :negated(:exists([1], refers)) },
    Assertion { tables: [0], condition: :negated(:exists([1], passed)) },
    Assertion { tables: [0, 1], condition: passed },
    Assertion { tables: [0], condition: :operation(">", members, :column(0, 1)) },
  ]
}

fn as_row(record: Record?) -> Row? { Frozen.of((try record).map(n => Value.int(n))) }

test "a typical rule's checks are triggered only by edits that can break it" {
  rule = typical_rules()[each(0..4)]
  var opened = engine_with([[], []], "db")
  expect opened.run("create rule r as select * {clauses(rule.tables, rule.condition, 0)};")
    .is_empty()
  checks = opened.database.rules[0].checks
  for table in 0..2 {
    for (before, after), is_harmful in harmful_edits(rule, table) {
      changes: Changes =
        Map.of_pairs([(table, [Change { before: as_row(before), after: as_row(after) }])])
      is_triggered = checks.any(check => not check.starts(changes).is_empty())
      expect (table, before, after, is_triggered) == (table, before, after, is_harmful)
    }
  }
}
