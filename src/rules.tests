import ./alterations
import ./fixtures { empty_tables, parse, rule_of }
import ./tables { Column }

// Returns whether a rule keeps its meaning when a table is altered.
fn survives(select: Str, change: Str) -> Bool {
  var tables = empty_tables(), rule = rule_of("select {select};", tables)
  :change(:alter_table(name, written)) = parse("alter table {change};") else panic("it alters")
  position = Scope(tables).find_table(name)
  tables[position] = alterations.resolve(tables[position].schema, written).table(tables[position])

  condition = "{rule.query.condition}"
  is_kept = rule.follow(tables)
  expect "{rule.query.condition}" == condition
  is_kept
}

const hides_capacity = "sections add column capacity int default 0"

test "a name can't become unknown" {
  for select in [
    "* from rooms where capacity < 0",
    "r.capacity from rooms r",
    "1 where (select sum(capacity) from rooms) < 0",
  ] {
    expect not survives(select, "rooms drop column capacity")
  }

  expect survives("* from rooms where exists (select * from rooms)", "rooms drop column capacity")
}

test "a name can't become ambiguous" {
  expect not survives("* from rooms, sections where capacity < 0", hides_capacity)
  expect not survives("capacity from rooms, sections", hides_capacity)
  expect survives("* from rooms r, sections where r.capacity < 0", hides_capacity)
}

test "a name can't come to mean an inner column, even where it's only listed" {
  for inner in [
    "exists (select * from sections where not capacity > 0)",
    "exists (select 1, capacity from sections)",
    "exists (select (select count(*) where capacity > 0) from sections)",
    "0 < (select sum(capacity) from sections)",
  ] {
    expect not survives("* from rooms where {inner}", hides_capacity)
    expect survives(
      "* from rooms where {inner.replace("capacity", "rooms.capacity")}",
      hides_capacity,
    )
  }

  expect survives("* from sections where exists (select capacity from rooms)", hides_capacity)
}

test "a name can't come to mean an outer column" {
  var tables = empty_tables()
  add = alterations.Alteration.add_column(Column { name: "capacity", kind: :int }, :int(0))
  tables[1] = add.table(tables[1])
  var rule = rule_of("select * from rooms where exists (select capacity from sections);", tables)
  expect not rule.follow(empty_tables())
}
