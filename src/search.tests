import ./batches { Change }
import ./draws { Draws }
import ./fixtures { compile, empty_tables, parse, rule_of, tables_with }
import ./meaning { History, View, bind, no_bindings, violations }

const contents: List<Text> = [
  "(1, 1), (2, 5), (3, 9223372036854775807)",
  "(10, 'math', 1), (20, 'art', 2), (30, 'law', 2)",
  "('ann', 10, false), ('bo', 10, false), ('bo', 20, true)",
]

fn filled_tables() -> List<Table> {
  var tables = empty_tables()
  for at, text in contents {
    :write(:insert(_, rows)) = parse("insert into t values {text};") else panic("it's an insert")
    for row in rows { _ = tables[at].insert(Frozen.of(row.values)) }
  }

  tables
}

// Returns the first column of each match, and the number of rows that were read.
fn run(rest: Str) -> (Text, Int) {
  var tables = filled_tables()
  query = compile("select * from {rest}")
  prepare(edit tables, query.plan)
  var search = Search(tables)
  found = search.matches(query).map(rows => "{rows[0][0]}").join(" ")
  (found, search.rows_read)
}

fn found(rest: Str) -> Text { run(rest).0 }

test found {
  "sections s join rooms r on r.id = room where capacity > 1" => "20 30"
  "rooms r where not exists (select * from sections where room = r.id)" => "3"
  "sections where (select count(*) from enrollments where section = id) = 2" => "10"
  "rooms r where (select sum(id) from sections where room = r.id) = 0" => "3"
  "rooms where capacity - (select sum(capacity) from rooms) = -6" => "3"
  "rooms where id = (select count(*) from enrollments where not waiting)" => "2"
  "enrollments where waiting or student < 'b'"                => "'ann' 'bo'"
  "rooms where false"                                         => ""
}

test "a lookup reads only the rows that it finds" {
  expect run("enrollments where student = 'ann'") == ("'ann'", 1)
}

test "a row that several lookups find is read once" {
  expect run("rooms r, sections s where r.id = 2 and (room = r.id or s.id = capacity + 15)")
    == ("2 2", 1 + 2)
}

test "a full run follows a link, and not a constant for the same column" {
  expect run("rooms r, sections s where r.id = 3 and room = 2 and room = r.id") == ("", 1)
}

test "a subquery is run once for the same inputs, and `exists` stops at its first match" {
  expect run("rooms where capacity > (select count(*) from sections)") == ("2 3", 3 + 3)
  expect run("rooms r where id = 2 and exists (select * from sections where room = r.id)")
    == ("2", 2)
}

data FullRun { rule: Frozen<Query>, history: History, matches: List<Match> }

fn unchanged(row: Row) -> Change { Change { before: row, after: row } }

spec fn FullRun.view_of(self, rows: Match) -> View {
  var bindings = no_bindings()
  for slot, row in rows { bindings = bind(bindings, slot, unchanged(row)) }
  View { history: @history, side: :after, bindings }
}

// The proofs are about `meaning`, so this ties them to the code that really runs a query.
fn run_random_rule(seed: u32) -> FullRun {
  tested claim succeeds and result.matches.size == violations(result.rule, result.history, :after)
  tested claim succeeds
    and every rows in result.matches { result.view_of(rows).matches(result.rule) }

  var draw = Draws(seed)
  state = draw.state()
  var tables = tables_with(draw.shapes, state)
  rule = rule_of(draw.rule().select(), tables)
  history = History { tables: tables.map(table => table.rows.map((_, row) => unchanged(row))) }
  FullRun { rule: rule.query, history, matches: rule.all_violations(edit tables) }
}

test "a search finds what `meaning` defines, and each match once" (seed: u32) {
  matches = run_random_rule(seed).matches
  expect Set.of(matches).size == matches.size
}
