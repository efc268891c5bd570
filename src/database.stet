// All that a database holds, and how that's written as log entries and rebuilt from them.
import ./batches { Change, Changes }
import ./bulk { Bulk }
import ./parser
import ./resolver { check_table_name, schema_of }
import ./rules { Effect, LostMeaning, Rule }
import ./store { Entry, SavedMigration, SavedTable, TableEdit }
import ./syntax { RuleDefinition, TableDefinition }
import ./tables { Schema, Table, project }
import ./tokens { Mistake, Name }

// A checkpoint is written in pieces, so that it needs little memory.
const rows_per_entry = 10_000

pub data Database { tables: List<Table> = [], rules: List<Rule> = [] }

fn Database.find_rule(self, name: Str) -> Int? { @rules.find_where(rule => rule.name == name) }

pub fn Database.position_of_rule(self, name: Name) -> Int {
  @find_rule(name.text) else fail name.mistake("there's no rule {name.text}")
}

pub fn Database.rule(self, name: Name) -> read Rule { @rules[@position_of_rule(name)] }

// Checks the definition of a table that's about to be added.
pub fn Database.new_schema(self, definition: TableDefinition) -> Schema {
  check_table_name(@tables, definition.name)
  schema_of(definition)
}

// Compiles a rule that's about to be added, without running it.
pub fn Database.new_rule(self, definition: RuleDefinition) -> Rule {
  name = definition.name
  if @find_rule(name.text) is not none { fail name.mistake("there's already a rule {name.text}") }
  rules.compile(@tables, definition)
}

pub spec fn all_follow(before: [Rule], after: [Rule], effect: Effect) -> Bool {
  after.size == before.size and every at, rule in after { rule.follows(before[at], effect) }
}

// Has the rules follow a revision of the tables, and fails at the first that can't.
pub fn Database.update_rules(edit self, effect: Effect) {
  claim all_follow(old @rules, @rules, effect)
  claim if succeeds {
    every rule in @rules { rule.is_resolved_in(@tables) }
  }

  for edit rule in @rules { rule.follow(@tables, effect) }
}

// The entry takes out the old row of each change and puts in its new one, and does nothing else.
pub spec fn records(entry: Entry, changes: Changes, tables: [Table]) -> Bool {
  entry is :rows(edits)
    and edits.size == changes.size
    and every at, changed in changes.entry_list() {
      edits[at].table == changed.key and is_edit_for(edits[at], changed.value, tables)
    }
}

pub spec fn is_edit_for(saved: TableEdit, changes: [Change], tables: [Table]) -> Bool {
  saved.added == changes.filter_map(change => change.after)
    and if tables.get(saved.table) is some(table) {
      saved.removed_keys == changes.filter_map(change => table.key_of(try change.before))
    }
}

pub fn Database.entry_for(self, changes: Changes) -> Entry {
  claim records(result, changes, @tables)

  :rows(changes.map((table, of_table) => @edit_for(table, of_table)))
}

pub fn Database.edit_for(self, table: Size, changes: [Change]) -> TableEdit {
  TableEdit {
    table,
    removed_keys: changes.filter_map(change => @tables[table].key_of(try change.before)),
    added: changes.filter_map(change => copy change.after),
  }
}

// A rule with this name is gone, and the others are as they were, in the same order.
pub spec fn drops_only(name: Str, before: [Rule], after: [Rule]) -> Bool {
  any at, rule in before { rule.name == name and identical(after, before.without(at)) }
}

spec fn keeps_all_but(dropped: [Text], before: [Rule], after: [Rule]) -> Bool {
  every rule in before {
    dropped.has(rule.name) or any kept in after { kept.keeps_meaning_of(rule) }
  }
}

// Returns false if the entry couldn't have been saved from this state.
pub fn Database.replay(edit self, entry: Entry) -> Bool {
  claim if entry is :drop_rule(name) {
    result == (old @rules).any(rule => rule.name == name)
      and (not result or drops_only(name, old @rules, @rules))
  } else if entry is :migration(saved) {
    keeps_all_but(saved.dropped_rules, old @rules, @rules)
  } else {
    (old @rules).is_prefix_of(@rules)
  }

  match entry {
    :create_table(schema) => {
      @tables.push(Table(schema))
      true
    }
    :rows(edits) => edits.all(saved => @replay_edit(saved))
    :create_rule(text) => @replay_rule(text)
    :drop_rule(name) => @replay_drop(name)
    :migration(saved) => @replay_migration(saved)
  }
}

fn Database.replay_edit(edit self, saved: TableEdit) -> Bool {
  edit table = @tables.get(saved.table) else return false
  saved.removed_keys.all(key => table.remove(key)) and saved.added.all(row => table.insert(row))
}

fn Database.replay_drop(edit self, name: Str) -> Bool {
  _ = @rules.remove(@find_rule(name) else return false)
  true
}

fn Database.replay_migration(edit self, saved: SavedMigration) -> Bool {
  if not saved.dropped_rules.all(name => @replay_drop(name)) { return false }
  if not @replay_tables(saved.tables) { return false }

  // A rule that a rename reworded was saved as a new one, so those that are left keep their text.
  @update_rules(:reshaped) catch LostMeaning(_) { return false }
  saved.new_rules.all(text => @replay_rule(text))
}

fn Database.replay_tables(edit self, saved: [SavedTable]) -> Bool {
  var earlier = Map<Size, Table>()
  all = replace(edit @tables, [])
  for position, table in take all { earlier.put(position, table) }

  saved.all(table => {
    position = @tables.size
    match table {
      :kept(changed) => {
        @tables.push(earlier.swap_remove(changed.table) else return false)
        @replay_edit(TableEdit { ..changed, table: position })
      }
      :whole(schema, rows) => {
        @tables.push(Table(schema))
        rows.all(row => @tables[position].insert(row))
      }
    }
  })
}

fn Database.replay_rule(edit self, text: Str) -> Bool {
  definition = parser.rule(text) else return false
  rule = rules.compile(@tables, definition) catch Mistake(_) { return false }
  @rules.push(rule)
  true
}

pub fn Database.bulk(self) -> Bulk {
  var total = Bulk {}
  for table in @tables { total.add(table.bulk) }
  total
}

// Puts entries that rebuild the database when they're replayed.
pub fn Database.dump(self, put: fn(Entry)) {
  for position, table in @tables {
    put(:create_table(table.schema.value))
    rows = table.rows.values()
    for added in rows.chunks(rows_per_entry) {
      put(:rows([TableEdit { table: position, removed_keys: [], added }]))
    }
  }

  for rule in @rules { put(:create_rule(rule.text)) }
}
