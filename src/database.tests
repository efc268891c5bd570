import ./fixtures { empty_tables }
import ./tables { Row }

fn room(id: Int) -> Row { Frozen.of([:int(id), :int(30)]) }

// Skipping such an entry would quietly lose a rule or a batch.
test "an entry that doesn't fit the database is refused" {
  var database = Database { tables: empty_tables() }
  first_room = TableEdit { table: 0, removed_keys: [], added: [room(1)] }
  expect database.replay(:rows([first_room]))
  expect database.replay(:create_rule("create rule r as select * from rooms where id < 0;"))

  unchanged = SavedTable.kept(TableEdit { ..first_room, added: [] })
  nothing = SavedMigration { dropped_rules: [], tables: [unchanged], new_rules: [] }
  expect database.replay(:migration(nothing))

  entries: List<Entry> = [
    :rows([first_room]),
    :rows([TableEdit { ..first_room, table: 3 }]),
    :rows([TableEdit { table: 0, removed_keys: [[:int(2)]], added: [] }]),
    :create_rule("create rule s as select * from halls;"),
    :create_rule("create rule s as"),
    :create_rule("commit;"),
    :drop_rule("s"),
    :migration(SavedMigration { ..nothing, tables: [] }),
    :migration(SavedMigration { ..nothing, dropped_rules: ["s"] }),
    :migration(SavedMigration { ..nothing, tables: [:kept(first_room)] }),
    :migration(SavedMigration { ..nothing, tables: nothing.tables + nothing.tables }),
    :migration(SavedMigration { ..nothing, new_rules: ["create rule s as select * from halls;"] }),
  ]
  expect not database.replay(entries[each(0..entries.size)])
}
