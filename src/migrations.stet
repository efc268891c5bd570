// A migration is a batch that changes tables or rules. Like any batch, it edits the database in
// place. It remembers what that replaced, which gives the entry to save and a way back.
import ./batches { Changes, move_to }
import ./database { Database }
import ./inspection { Verdict, inspect }
import ./rules { Rule }
import ./store { Entry, SavedMigration, SavedTable, TableEdit }
import ./syntax { SchemaChange }
import ./tables { Table }
import ./tokens { Name }

pub type Migration {
  old_rules: List<Rule>,
  // The names of the old rules that are gone. The rest come first in the database.
  dropped_rules: List<Text> = [],
  // For each table, the position that it had before the batch. It's none for a new one.
  origins: List<Size?>,
}

pub fn Migration.new(database: Database) -> Migration {
  Migration {
    old_rules: database.rules,
    origins: List.filled_by(database.tables.size, position => some(position)),
  }
}

// Returns how many of the database's rules are from before the batch.
pub fn Migration.kept_rules(self) -> Int { @old_rules.size - @dropped_rules.size }

// If this fails, the database may have part of the change, so it has to be undone.
pub fn Migration.apply(edit self, edit database: Database, change: SchemaChange) {
  match change {
    :create_table(definition) => {
      database.tables.push(Table(database.new_schema(definition)))
      @origins.push(none)
    }
    :create_rule(definition) => database.rules.push(database.new_rule(definition))
    :drop_rule(name) => @drop_rule(edit database, name)
  }
}

fn Migration.drop_rule(edit self, edit database: Database, name: Name) {
  position = database.position_of_rule(name)
  if position < @kept_rules() { @dropped_rules.push(name.text) }
  _ = database.rules.remove(position)
}

// Returns a verdict for each rule. The old ones held before the batch, so they're only checked from
// its changes.
pub fn Migration.judge(self, edit database: Database, changes: Changes) -> List<Verdict> {
  kept = @kept_rules()
  var verdicts = inspect(database.rules[..kept], edit database.tables, changes)
  for rule in database.rules[kept..] {
    verdicts.push(inspection.run_in_full(rule, edit database.tables))
  }

  verdicts
}

pub fn Migration.entry(self, database: Database, changes: Changes) -> Entry {
  tables = List.filled_by(database.tables.size, at => {
    table = database.tables[at]
    match @origins[at] {
      some(position) => SavedTable.kept(TableEdit {
        ..database.edit_for(at, changes.get(at) else []),
        table: position,
      })
      none => :whole(table.schema.value, table.rows.values())
    }
  })

  new_rules = database.rules[@kept_rules()..].map(rule => copy rule.text)
  :migration(SavedMigration { dropped_rules: @dropped_rules, tables, new_rules })
}

// Puts the database back as it was before the batch.
pub fn Migration.undo(take self, edit database: Database, take changes: Changes) {
  var of_kept = changes
  of_kept.retain((at, _) => @origins[at] is not none)
  move_to(:before, edit database.tables, of_kept)

  database.tables.truncate(@origins.count(origin => origin is not none))
  database.rules = @old_rules
}
