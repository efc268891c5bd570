// A small registrar's tables, for the tests of queries.
import ./parser
import ./queries { Query }
import ./resolver { Scope, schema_of }
import ./syntax { Statement }
import ./tables { Table }
import ./tokens { Tokens }

const definitions: List<Text> = [
  "rooms (id int, capacity int, primary key (id))",
  "sections (id int, course text, room int, primary key (id))",
  "enrollments (student text, section int, waiting bool, primary key (student, section))",
]

pub fn parse(script: Str) -> Statement {
  var input = Tokens(script)
  parser.statement(edit input)
}

pub fn empty_tables() -> List<Table> {
  definitions.map(text => {
    :create_table(definition) = parse("create table {text};") else panic("it creates a table")
    Table(schema_of(definition))
  })
}

pub fn compile(text: Str) -> Query {
  :select(select) = parse("{text};") else panic("it's a select")
  Scope(empty_tables()).row_query(select)
}
