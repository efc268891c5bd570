// A migration is a batch that changes tables or rules. Like any batch, it edits the database in
// place. It remembers what that replaced, which gives the entry to save and a way back.
import ./alterations
import ./batches { Batch, Change, Changes }
import ./clashes { inspect_despite_clashes }
import ./database { Database, all_follow, is_edit_for }
import ./inspection { Verdict, run_in_full }
import ./resolver { Scope }
import ./rules { Effect, LostMeaning, Rule }
import ./store { Entry, SavedMigration, SavedTable, TableEdit }
import ./syntax { Revision, TableRevision }
import ./tables { Table }
import ./tokens { Name }

pub type Migration {
  old_rules: List<Rule>,
  // The names of the old rules that are gone. The rest come first in the database.
  dropped_rules: List<Text> = [],
  // For each table, the position that it had before the batch. It's none for one that's new, or
  // that an alteration has built again.
  origins: List<Size?>,
  // The old tables that no origin leads to, as they were before the batch, by their positions then.
  old_tables: Map<Size, Table> = Map(),
}

pub fn Migration.new(database: Database) -> Migration {
  Migration {
    old_rules: database.rules,
    origins: List.filled_by(database.tables.size, position => some(position)),
  }
}

// Returns how many of the database's rules are from before the batch.
pub fn Migration.kept_rules(self) -> Int { @old_rules.size - @dropped_rules.size }

// If this fails, the database may have part of the revision, so it has to be undone.
pub fn Migration.apply(edit self, edit database: Database, edit batch: Batch, revision: Revision) {
  require 0 <= @kept_rules() <= database.rules.size

  spec is_rename = revision is :alter_table(_, :rename_column(_, _) | :rename_table(_))
  spec effect = if is_rename { Effect.renamed } else { Effect.reshaped }

  // A revision of a table leaves every rule with its meaning, and is refused unless all can follow
  // it. Only a rename changes a rule's text.
  claim if revision is :alter_table(_, _) | :drop_table(_) {
    all_follow(old database.rules, database.rules, effect)
  }

  claim if revision is :alter_table(_, _) | :drop_table(_) {
    fails or every rule in database.rules { rule.is_resolved_in(database.tables) }
  }

  // A rename changes no record, and leaves each table in its place, with its kinds and its key.
  claim if is_rename {
    database.tables.size == (old database.tables).size
      and every at, table in database.tables { table.has_records_of((old database.tables)[at]) }
  }

  // A new rule is never taken for an old one, which would spare it its full run.
  claim every at, rule in database.rules {
    at >= @kept_rules() or any was, earlier in old database.rules {
      was < (old self).kept_rules() and rule.follows(earlier, effect)
    }
  }

  match revision {
    :create_table(definition) => {
      database.tables.push(Table(database.new_schema(definition)))
      @origins.push(none)
    }
    :alter_table(name, written) => @alter_table(edit database, edit batch, name, written)
    :drop_table(name) => @drop_table(edit database, edit batch, name)
    :create_rule(definition) => database.rules.push(database.new_rule(definition))
    :drop_rule(name) => @drop_rule(edit database, name)
  }
}

// The batch's changes are altered along with the table, so the alteration itself isn't one of them.
fn Migration.alter_table(
  edit self,
  edit database: Database,
  edit batch: Batch,
  name: Name,
  written: TableRevision,
) {
  position = Scope(database.tables).find_table(name)
  alteration = alterations.resolve(database.tables, position, written)
  altered = alteration.table(database.tables[position])
  changes = batch.take_changes(database.tables, position)
  origin = @origins[position].take()
  @set_aside(origin, replace(edit database.tables[position], altered), changes)
  batch.put_changes(database.tables, position, changes.map(change => alteration.change(change)))
  update_rules(edit database, alteration.effect(), name)
}

fn Migration.drop_table(edit self, edit database: Database, edit batch: Batch, name: Name) {
  position = Scope(database.tables).find_table(name)
  changes = batch.take_changes(database.tables, position)
  batch.close_gap(position)
  origin = @origins.remove(position)
  @set_aside(origin, database.tables.remove(position), changes)
  update_rules(edit database, :reshaped, name)
}

// Keeps a table that has left the database for `undo`, if it's from before the batch.
fn Migration.set_aside(edit self, origin: Size?, take table: Table, changes: [Change]) {
  position = origin else return
  var restored = table
  batches.undo_table(edit restored, changes)
  @old_tables.put(position, restored)
}

// It's a mistake in the statement about this table if a rule can't follow it.
fn update_rules(edit database: Database, effect: Effect, table: Name) {
  database.update_rules(effect) catch LostMeaning(lost) {
    fail table.mistake("this would change what the rule {lost.rule} means")
  }
}

fn Migration.drop_rule(edit self, edit database: Database, name: Name) {
  position = database.position_of_rule(name)
  if position < @kept_rules() { @dropped_rules.push(name.text) }
  _ = database.rules.remove(position)
}

// Returns a verdict for each rule. The old ones held before the batch, so they're only checked from
// its changes.
pub fn Migration.judge(self, edit database: Database, changes: Changes) -> List<Verdict> {
  claim identical(database.rules, old database.rules) and result.size == database.rules.size
  claim every at, rule in database.rules {
    at < @kept_rules() or any run_in_full(ran, _) returned verdict {
      identical(ran, rule) and identical(verdict, result[at])
    }
  }

  kept = @kept_rules()
  var verdicts = inspect_despite_clashes(database.rules[..kept], edit database.tables, changes)
  for rule in database.rules[kept..] { verdicts.push(run_in_full(rule, edit database.tables)) }

  verdicts
}

// The entry has every table, as its changes or as all of its rows, and every rule that's new or
// gone. A rule that it leaves out has the text that it had before the batch.
pub spec fn Migration.is_recorded_by(
  self,
  entry: Entry,
  database: Database,
  changes: Changes,
) -> Bool {
  entry is :migration(saved)
    and @has_rules_in(saved, database.rules)
    and saved.tables.size == database.tables.size
    and every at, table in database.tables {
      match saved.tables[at] {
        :whole(schema, rows) => schema == table.schema.value and rows == table.rows.values()
        :kept(changed) => @origins.get(at) is some(some(position))
          and changed.table == position
          and is_edit_for(
            TableEdit { ..changed, table: at },
            changes.get(at) else [],
            database.tables,
          )
      }
    }
}

spec fn Migration.has_rules_in(self, saved: SavedMigration, rules: [Rule]) -> Bool {
  left_out = rules.size - saved.new_rules.size
  0 <= left_out <= @kept_rules() <= rules.size
    and saved.dropped_rules
      == @dropped_rules + rules[left_out..@kept_rules()].map(rule => rule.name)
    and saved.new_rules == rules[left_out..].map(rule => rule.text)
    and every rule in rules[..left_out] {
      any earlier in @old_rules { earlier.text == rule.text }
    }
}

// An altered table is saved whole, so that opening the database never has to alter it again.
pub fn Migration.entry(self, database: Database, changes: Changes) -> Entry {
  claim @is_recorded_by(result, database, changes)

  tables = List.filled_by(database.tables.size, at => {
    table = database.tables[at]
    match @origins[at] {
      some(position) => SavedTable.kept(TableEdit {
        ..database.edit_for(at, changes.get(at) else []),
        table: position,
      })
      none => :whole(table.schema.value, table.rows.values())
    }
  })

  // A rule that a rename has reworded is saved as if it had been dropped and created again. So are
  // all the rules after it, to keep their order.
  kept = database.rules[..@kept_rules()]
  old_texts = Set.of(@old_rules.map(rule => copy rule.text))
  unchanged = kept.find_where(rule => not old_texts.has(rule.text)) else kept.size
  :migration(SavedMigration {
    dropped_rules: @dropped_rules + kept[unchanged..].map(rule => copy rule.name),
    tables,
    new_rules: database.rules[unchanged..].map(rule => copy rule.text),
  })
}

// Puts the database back as it was before the batch.
pub fn Migration.undo(take self, edit database: Database, changes: Changes) {
  var migration = self
  tables = replace(edit database.tables, [])
  for at, table in take tables {
    migration.set_aside(migration.origins[at], table, changes.get(at) else [])
  }

  database.tables = List.filled_by(migration.old_tables.size, position => {
    migration.old_tables.swap_remove(position) else panic("every old table has been set aside")
  })

  database.rules = take migration.old_rules
}
