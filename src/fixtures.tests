// Tables, rules and writes for tests that need no files.
import ./batches { Batch, Changes }
import ./parser
import ./plain { Shape, State }
import ./queries { Query }
import ./resolver { Scope, schema_of }
import ./rules { Rule }
import ./statements
import ./syntax { Statement }
import ./tables { Table }
import ./tokens { Tokens }
import ./values { Value }

const definitions: List<Text> = [
  "rooms (id int, capacity int, primary key (id))",
  "sections (id int, course text, room int, primary key (id))",
  "enrollments (student text, section int, waiting bool, primary key (student, section))",
]

pub fn parse(script: Str) -> Statement {
  var input = Tokens(script)
  parser.statement(edit input)
}

pub fn empty_tables() -> List<Table> {
  definitions.map(text => {
    :revision(:create_table(definition)) =
      parse("create table {text};") else panic("it creates a table")
    Table(schema_of(definition))
  })
}

pub fn compile(text: Str) -> Query {
  :select(select) = parse("{text};") else panic("it's a select")
  Scope(empty_tables()).row_query(select)
}

pub fn perform(edit tables: List<Table>, script: [Text]) -> Changes {
  var batch = Batch()
  for text in script {
    :write(write) = parse(text) else panic("it's a write")
    statements.write(edit tables, edit batch, write)
  }

  batch.changes(tables)
}

pub fn rule_of(select: Str, tables: [Table]) -> Rule {
  :revision(:create_rule(definition)) = parse("create rule r as {select}") else panic("it's a rule")
  rules.compile(tables, definition)
}

pub fn tables_with(shapes: [Shape], state: State) -> List<Table> {
  var tables = List<Table>()
  for table, shape in shapes {
    :revision(:create_table(definition)) =
      parse(shape.definition(table)) else panic("it creates a table")
    tables.push(Table(schema_of(definition)))
    inserts = state[table].map(record => "insert into t{table} values {shape.tuple(record)};")
    _ = perform(edit tables, inserts)
  }

  tables
}

pub fn stored_number(value: Value) -> i128 {
  :int(number) = value else panic("it's from an int column")
  number
}
