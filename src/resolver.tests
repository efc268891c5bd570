import ./fixtures { compile, parse }

fn resolved(rest: Str) -> Text {
  query = compile("select * from {rest}") catch e { return e.message }
  "{query.condition}"
}

test resolved {
  "rooms r, sections where capacity - (room - 1) > 0" => "r.capacity - (sections.room - 1) > 0"
  "rooms r where not (id = 1 or id = 2)"   => "not (r.id = 1 or r.id = 2)"
  "halls"                                  => "there's no table halls"
  "rooms, rooms"                           => "two tables are called rooms here, so give one an alias"
  "rooms, sections where id = 1"           => "more than one table here has a column id"
  "rooms r where rooms.id = 1"             => "no table here is called rooms"
  "rooms r where r.size = 1"               => "rooms has no column size"
  "rooms where size = 1"                   => "no table here has a column size"
  "rooms where capacity"                   => "expected bool, but this is int"
  "rooms where id = 'a'"                   => "`=` can't take int and text"
  "rooms where (select id from rooms) = 1" => "expected count(*), sum(...) or `exists`"
  "rooms where (select sum(course) from sections) = 1" => "expected int, but this is text"
}

test "a subquery's own columns hide the outer ones, and the rest are its inputs" {
  outer =
    compile("select * from rooms r where exists (select * from sections s where id = capacity)")
  :subquery(inner) = outer.condition else panic("the condition is a subquery")
  expect "{inner.condition}" == "s.id = r.capacity"
  expect inner.inputs == [Cell { slot: 0, position: 1, kind: :int, name: "r.capacity" }]
  expect inner.sources[0].slot == 1
}

test "a count can't stand where rows are meant" {
  expect compile("select count(*) from rooms") fails Mistake { at: 0, .. }
  expect compile("select * where exists (select count(*) from rooms)") fails Mistake { at: 15, .. }
}

fn key_of(columns: Str) -> List<Int> {
  :revision(:create_table(definition)) =
    parse("create table t ({columns});") else panic("it creates a table")
  schema_of(definition).key
}

test "a table's key" {
  expect key_of("a int, b int, primary key (b, a)") == [1, 0]
  expect key_of("a int, b int") == [0, 1]
  for wrong in ["a int, a text", "a int, primary key (a, a)", "a int, primary key (b)"] {
    expect key_of(wrong) fails Mistake { .. }
  }
}
