import ./alterations
import ./fixtures { empty_tables, parse, rule_of }
import ./tables { Column }

// Returns whether a rule keeps its meaning when a table is altered.
fn survives(select: Str, change: Str) -> Bool {
  var tables = empty_tables(), rule = rule_of("select {select};", tables)
  :revision(:alter_table(name, written)) = parse("alter table {change};") else panic("it alters")
  position = Scope(tables).find_table(name)
  tables[position] = alterations.resolve(tables, position, written).table(tables[position])

  condition = "{rule.query.condition}"
  var is_kept = true
  rule.follow(tables, :reshaped) catch LostMeaning(_) { is_kept = false }
  expect "{rule.query.condition}" == condition
  is_kept
}

const hides_capacity = "sections add column capacity int default 0"

test "a name can't become unknown" {
  for select in [
    "* from rooms where capacity < 0",
    "r.capacity from rooms r",
    "1 where (select sum(capacity) from rooms) < 0",
  ] {
    expect not survives(select, "rooms drop column capacity")
  }

  expect survives("* from rooms where exists (select * from rooms)", "rooms drop column capacity")
}

test "a name can't become ambiguous" {
  expect not survives("* from rooms, sections where capacity < 0", hides_capacity)
  expect not survives("capacity from rooms, sections", hides_capacity)
  expect survives("* from rooms r, sections where r.capacity < 0", hides_capacity)
}

test "a name can't come to mean an inner column, even where it's only listed" {
  for inner in [
    "exists (select * from sections where not capacity > 0)",
    "exists (select 1, capacity from sections)",
    "exists (select (select count(*) where capacity > 0) from sections)",
    "0 < (select sum(capacity) from sections)",
  ] {
    expect not survives("* from rooms where {inner}", hides_capacity)
    expect survives(
      "* from rooms where {inner.replace("capacity", "rooms.capacity")}",
      hides_capacity,
    )
  }

  expect survives("* from sections where exists (select capacity from rooms)", hides_capacity)
}

test "a name can't come to mean an outer column" {
  var tables = empty_tables()
  add = alterations.Alteration.add_column(Column { name: "capacity", kind: :int }, :int(0))
  tables[1] = add.table(tables[1])
  var rule = rule_of("select * from rooms where exists (select capacity from sections);", tables)
  expect rule.follow(empty_tables(), :reshaped) fails LostMeaning { rule: "r" }
}

// Returns what a rule's select becomes if rooms is renamed, or its column id is.
fn after_renaming(select: Str, table: Text, column: Text) -> Text {
  var tables = empty_tables(), rule = rule_of("select {select};", tables)
  var schema = tables[0].schema.value
  schema.name = table
  schema.columns[0].name = column
  tables[0] = Table(schema)
  rule.follow(tables, :renamed) catch LostMeaning(_) { return "refused" }
  rule.text.trim_prefix("create rule r as select ").trim_suffix(";")
}

fn with_column(name: Text, select: Str) -> Text { after_renaming(select, "rooms", name) }

test with_column {
  "code", "* from Rooms where ID > Capacity"                  => "* from Rooms where code > Capacity"
  "n", "id, -id from rooms id where id . id<id"               => "n, -n from rooms id where id . n<n"
  "n", "* from rooms -- é id\n where 'é id' <> '' and id=1 "  => "* from rooms -- é id\n where 'é id' <> '' and n=1 "
  "n", "r.id from rooms r join sections s on r.id = s.id"     => "r.n from rooms r join sections s on r.n = s.id"
  "n", "id from sections where exists (select id from rooms)" => "id from sections where exists (select n from rooms)"
  "n", "id from rooms where exists (select id from sections)" => "n from rooms where exists (select id from sections)"
  "sum", "id, (select sum(id) from rooms) from rooms"         => "sum, (select sum(sum) from rooms) from rooms"
  "room", "r.id from rooms r, sections s"                     => "r.room from rooms r, sections s"
}

// A name would become ambiguous or be hidden, whether it's the renamed column's or another's.
test with_column {
  "student", "id from rooms, enrollments"                             => "refused"
  "room", "room from rooms, sections"                                 => "refused"
  "student", "* from rooms where exists (select id from enrollments)" => "refused"
  "room", "* from sections where exists (select room from rooms)"     => "refused"
  "course", "* from sections where exists (select * from rooms where course = 'Art')" => "refused"
}

fn with_halls(select: Str) -> Text { after_renaming(select, "halls", "id") }

test with_halls {
  "ROOMS.ID from Rooms where 'rooms' <> ''"               => "halls.ID from halls where 'rooms' <> ''"
  "rooms.id, r.id from rooms, rooms r"                    => "halls.id, r.id from halls, halls r"
  "rooms.id from rooms rooms"                             => "rooms.id from halls rooms"
  "rooms.id from rooms as rooms"                          => "rooms.id from halls as rooms"
  "halls.id from rooms halls"                             => "halls.id from halls halls"
  "rooms.id from sections rooms"                          => "rooms.id from sections rooms"
  "(select sum(rooms.id) from sections) from rooms"       => "(select sum(halls.id) from sections) from halls"
  "(select sum(rooms.id) from sections rooms) from rooms" => "(select sum(rooms.id) from sections rooms) from halls"
  "(select sum(capacity) from sections halls) from rooms" => "(select sum(capacity) from sections halls) from halls"
}

// The new name would meet an alias.
test with_halls {
  "* from rooms, sections halls"                          => "refused"
  "(select sum(rooms.id) from sections halls) from rooms" => "refused"
  "(select sum(rooms.id) from rooms halls) from rooms"    => "refused"
  "(select sum(halls.id) from rooms) from sections halls" => "refused"
}
