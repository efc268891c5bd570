import ./fixtures { empty_tables }
import ./tables { Row }

fn room(id: Int) -> Row { Frozen.of([:int(id), :int(30)]) }

// Skipping such an entry would quietly lose a rule or a batch.
test "an entry that doesn't fit the database is refused" {
  var database = Database { tables: empty_tables() }
  first_room = TableEdit { table: 0, removed_keys: [], added: [room(1)] }
  expect database.replay(:rows([first_room]))
  expect database.replay(:create_rule("create rule r as select * from rooms where id < 0;"))

  entries: List<Entry> = [
    :rows([first_room]),
    :rows([TableEdit { ..first_room, table: 3 }]),
    :rows([TableEdit { table: 0, removed_keys: [[:int(2)]], added: [] }]),
    :create_rule("create rule s as select * from halls;"),
    :create_rule("create rule s as"),
    :create_rule("commit;"),
    :drop_rule("s"),
  ]
  expect not database.replay(entries[each(0..entries.size)])
}
