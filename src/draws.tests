// Draws random tables, records, rules and writes for the plain model.
import random { Rng }
import ./plain { Assertion, Formula, Kind, Record, Shape, State, numbers_by_id, sql, value }

pub type Draws {
  rng: Rng,
  pub shapes: List<Shape>,
  links_all: Bool = false,
  names_landmark: Bool = false,
}

// A value that no drawn record has or is linked to.
pub const landmark = 5000

// A third of the databases have only numbers, which gives sums and joins the most to work on.
pub fn Draws.new(seed: Int) -> Draws {
  var rng = random.new(seed)
  has_only_numbers = rng.below(3) == 0
  shapes =
    List.filled_by(3, _ => if has_only_numbers { numbers_by_id } else { draw_shape(edit rng) })
  Draws { rng, shapes }
}

// Draws rules that are linked, as rule 6 of NOTES.md has it. They have only numbers, so that there
// are always values left for a record that's linked to nothing. With `names_landmark`, some of
// their tables also need that value in the key, or in some other column.
pub fn Draws.of_linked_rules(seed: Int, names_landmark: Bool) -> Draws {
  var rng = random.new(seed)
  shapes = List.filled_by(3, _ => Shape { ..numbers_by_id, key: keys[rng.below(keys.size)] })
  Draws { rng, shapes, links_all: true, names_landmark }
}

const kinds: List<Kind> = [:int, :int, :text, :bool]
const keys: List<List<Int>> = [[0], [1], [0, 1], [2, 0], []]
const comparisons: List<Text> = ["=", "<>", "<", "<=", ">", ">="]

fn draw_shape(edit rng: Rng) -> Shape {
  Shape {
    kinds: [kinds[rng.below(4)], kinds[rng.below(4)], kinds[rng.below(4)]],
    key: keys[rng.below(keys.size)],
  }
}

pub fn Draws.below(edit self, limit: Int) -> Int { @rng.below(limit) }

pub fn Draws.value(edit self, kind: Kind) -> Int {
  if kind == :bool { @below(2) } else { @below(4) - 1 }
}

fn Draws.record(edit self, shape: Shape) -> Record {
  [@value(shape.kinds[0]), @value(shape.kinds[1]), @value(shape.kinds[2])]
}

// The model's time grows as a power of this.
const most_records = 4

pub fn Draws.state(edit self) -> State {
  List.filled_by(3, table => {
    shape = @shapes[table]
    var records = List<Record>()
    for _ in 0..most_records {
      more = records + [@record(shape)]
      if @below(8) > 0 and not shape.has_duplicate(more) { records = more }
    }

    records
  })
}

pub fn Draws.rule(edit self) -> Assertion { @query([], 1 + @below(3)) }

// `around` has the tables of the enclosing queries. Most tables are joined by a link, as in a real
// rule.
fn Draws.query(edit self, around: List<Int>, depth: Int) -> Assertion {
  size = match @below(12) {
    0 if not @links_all => 0
    1..=2 if around.size <= 2 => 3
    else => 1 + @below(2)
  }

  tables = List.filled_by(size, _ => @below(3))
  scope = around + tables
  var condition = @condition(scope, depth)
  for row in max(around.size, 1)..scope.size {
    if not @links_all and @below(5) == 0 { continue }
    condition = :operation("and", @link(scope, row, @below(row), 2), condition)
    if @names_landmark and @below(3) == 0 {
      columns = if @below(3) == 0 { [@below(3)] } else { @shapes[scope[row]].key_columns() }
      for column in columns {
        named = Formula.operation("=", :column(row, column), :literal(:int, landmark))
        condition = @either_way("and", named, condition)
      }
    }
  }

  Assertion { tables, condition }
}

// Draws an equality between two rows, or an `or` in which each alternative has a link between them.
fn Draws.link(edit self, scope: List<Int>, row: Int, earlier: Int, depth: Int) -> Formula {
  if depth == 0 or @below(3) > 0 { return @equality(scope, row, earlier) }

  alternatives = List.filled_by(2, _ => {
    link = @link(scope, row, earlier, depth - 1)
    match @below(6) {
      0 => Formula.operation("and", link, @condition(scope, 0))
      1 => :operation("and", @condition(scope, 0), link)
      2 => :operation("and", link, @link(scope, row, @below(row), 0))
      else => link
    }
  })

  :operation("or", alternatives[0], alternatives[1])
}

// Compares with a literal if the earlier row has no column of the right kind.
fn Draws.equality(edit self, scope: [Int], row: Int, earlier: Int) -> Formula {
  column = @below(3)
  kind = @shapes[scope[row]].kinds[column]
  others = [0, 1, 2].filter(at => @shapes[scope[earlier]].kinds[at] == kind)
  other: Formula = if others.is_empty() {
    :literal(kind, @value(kind))
  } else {
    :column(earlier, others[@below(others.size)])
  }

  own = Formula.column(row, column)
  if kind != :int or @below(2) == 0 { return @either_way("=", own, other) }

  (first, second) = (@shifted(own), @shifted(other))
  if @below(2) == 0 { return @either_way("=", first, second) }

  combined = @either_way(@sign(), first, second)
  @either_way("=", @shifted(combined), :literal(:int, @value(:int)))
}

// Combines a number with any count of literals.
fn Draws.shifted(edit self, number: Formula) -> Formula {
  if @below(3) > 0 { return number }
  @either_way(@sign(), @shifted(number), :literal(:int, @value(:int)))
}

fn Draws.sign(edit self) -> Text {
  if @below(2) == 0 { "+" } else { "-" }
}

fn Draws.either_way(edit self, symbol: Text, first: Formula, second: Formula) -> Formula {
  if @below(2) == 0 { :operation(symbol, first, second) } else { :operation(symbol, second, first) }
}

// Gives a literal if no column has this kind.
fn Draws.column(edit self, scope: [Int], kind: Kind) -> Formula {
  var columns = List<Formula>()
  for row, table in scope {
    for column in 0..3 {
      if @shapes[table].kinds[column] == kind { columns.push(:column(row, column)) }
    }
  }

  if columns.is_empty() { :literal(kind, @value(kind)) } else { columns[@below(columns.size)] }
}

fn Draws.leaf(edit self, scope: [Int], kind: Kind) -> Formula {
  if @below(3) == 0 { :literal(kind, @value(kind)) } else { @column(scope, kind) }
}

fn Draws.compared_kind(edit self) -> Kind {
  (table, column) = (@below(3), @below(3))
  match @below(8) {
    0 => :bool
    1..=2 => :int
    else => @shapes[table].kinds[column]
  }
}

fn Draws.operand(edit self, scope: List<Int>, kind: Kind, depth: Int) -> Formula {
  match kind {
    :int => @number(scope, depth)
    :bool if depth > 0 => @condition(scope, depth - 1)
    :bool | :text => @leaf(scope, kind)
  }
}

fn Draws.condition(edit self, scope: List<Int>, depth: Int) -> Formula {
  if @below(16) == 0 { return @column(scope, :bool) }

  match if depth == 0 { 0 } else { @below(8) } {
    0..=2 => {
      kind = @compared_kind()
      :operation(
        comparisons[@below(6)],
        @operand(scope, kind, depth),
        @operand(scope, kind, depth / 2),
      )
    }
    3..=4 => :operation(
      if @below(2) == 0 { "and" } else { "or" },
      @condition(scope, depth - 1),
      @condition(scope, depth - 1),
    )
    5 => :negated(@condition(scope, depth - 1))
    else => {
      query = @query(scope, depth - 1)
      found = Formula.exists(query.tables, query.condition)
      if @below(3) == 0 { found } else { :negated(found) }
    }
  }
}

fn Draws.number(edit self, scope: List<Int>, depth: Int) -> Formula {
  match @below(if depth == 0 { 3 } else { 7 }) {
    0..=2 => @leaf(scope, :int)
    3 => :operation(@sign(), @number(scope, depth - 1), @number(scope, depth - 1))
    else => {
      query = @query(scope, depth - 1)
      if @below(2) == 0 { return :count(query.tables, query.condition) }
      :sum(query.tables, query.condition, @number(scope + query.tables, depth - 1))
    }
  }
}

// Edits the state, and returns a statement that does the same. It may leave two rows with one key.
pub fn Draws.write(edit self, edit state: State) -> Text {
  match @below(18) {
    0..=2 => @edit_of_many(edit state)
    3 => @insert_selected(edit state)
    else => @edit_of_one(edit state)
  }
}

// Gives a table a new key, and returns the statements that do the same. They mostly begin by
// deleting the rows that would repeat it.
pub fn Draws.new_key(edit self, edit state: State) -> List<Text> {
  (table, key) = (@below(3), keys[@below(keys.size)])
  shape = Shape { ..@shapes[table], key }
  @shapes[table] = shape

  var statements = List<Text>(), kept = List<Record>()
  for record in state[table] {
    if shape.has_duplicate(kept + [record]) and @below(8) > 0 {
      statements.push("delete from t{table} where {naming(shape, record, [0, 1, 2])};")
    } else {
      kept.push(record)
    }
  }

  state[table] = kept
  names = shape.key_columns().map(at => "c{at}").join(", ")
  statements + ["alter table t{table} set primary key ({names});"]
}

// Returns statements that do the same, between renaming a table and a column and renaming them
// back. The column is renamed in every table, since they all have it.
pub fn Draws.under_other_names(edit self, statements: [Text]) -> List<Text> {
  (table, column) = ("t{@below(3)}", "c{@below(3)}")
  List.filled_by(3, at => "alter table t{at} rename column {column} to other;")
    + ["alter table {table} rename to spare;"]
    + statements.map(text => text.replace(table, "spare").replace(column, "other"))
    + ["alter table spare rename to {table};"]
    + List.filled_by(3, at => "alter table t{at} rename column other to {column};")
}

fn naming(shape: Shape, record: Record, columns: [Int]) -> Text {
  columns.map(at => "c{at} = {shape.kinds[at].literal(record[at])}").join(" and ")
}

// Makes another kind of write if the table would grow too large.
fn Draws.insert_selected(edit self, edit state: State) -> Text {
  (table, source) = (@below(3), @below(3))
  condition = @condition([source], 1)
  terms = List.filled_by(3, column => @leaf([source], @shapes[table].kinds[column]))
  selected: List<Record> = state[source]
    .filter(record => value(state, [record], condition) == 1)
    .map(record => [
      value(state, [record], terms[0]),
      value(state, [record], terms[1]),
      value(state, [record], terms[2]),
    ])
  if state[table].size + selected.size > most_records { return @edit_of_one(edit state) }

  state[table] += selected
  listed = terms.map(term => sql(term, 1)).join(", ")
  "insert into t{table} select {listed} from t{source} r0 where {sql(condition, 1)};"
}

fn Draws.edit_of_many(edit self, edit state: State) -> Text {
  (table, column) = (@below(3), @below(3))
  condition = @condition([table], 1)
  if @below(4) == 0 {
    state[table] = state[table].filter(record => value(state, [record], condition) == 0)
    return "delete from t{table} r0 where {sql(condition, 1)};"
  }

  kind = @shapes[table].kinds[column]
  formula = if kind == :int and @below(2) == 0 {
    Formula.operation("-", :literal(:int, 1), :column(0, column))  // Rows trade their values.
  } else {
    @leaf([table], kind)
  }

  state[table] = state[table].map(record => {
    var updated = record
    if value(state, [record], condition) == 1 { updated[column] = value(state, [record], formula) }
    updated
  })

  "update t{table} r0 set c{column} = {sql(formula, 1)} where {sql(condition, 1)};"
}

pub fn Draws.edit_of_one(edit self, edit state: State) -> Text {
  table = @below(3)
  shape = @shapes[table]
  edit records = state[table]
  record = @record(shape)
  if records.size < most_records and not shape.has_duplicate(records + [record]) {
    records.push(record)
    return "insert into t{table} values {shape.tuple(record)};"
  }

  target = records.remove(@below(records.size))
  by_key = naming(shape, target, shape.key_columns())
  column = @below(3)
  var updated = target
  updated[column] = record[column]
  if @below(4) == 0 or shape.has_duplicate(records + [updated]) {
    return "delete from t{table} where {by_key};"
  }

  records.push(updated)
  "update t{table} set c{column} = {shape.kinds[column].literal(updated[column])} where {by_key};"
}
