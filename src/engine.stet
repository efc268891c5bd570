// An open database. Nothing is saved except through here.
import ./batches { Batch, Changes }
import ./database { Database, drops_only, records }
import ./inspection { Verdict, Work, inspect }
import ./migrations { Migration }
import ./rules { Breach, Rule }
import ./statements
import ./store { Store, Thresholds }
import ./syntax { Revision, RuleDefinition, Select, TableDefinition, Write }
import ./tables { Table }
import ./tokens { Mistake, Name }
import ./values { Value }

// After a failure to save, memory may be ahead of the disk, so the engine has to be dropped.
pub unique type Engine {
  pub readonly database: Database,
  pub readonly last_work: List<Work> = [],  // This is what each rule took at the last `commit`.
  batch: Batch,
  migration: Migration? = none,  // The batch has this once it has changed a table or a rule.
  store: Store,
}

// A batch or a new rule was turned down, and nothing has changed.
pub data Rejection { breaches: List<Breach> }

// Creates an empty database if the folder has none.
pub fn open(folder: Path, thresholds: Thresholds = Thresholds {}) -> Engine {
  var contents = Database {}
  files = store.open(folder, thresholds, entry => contents.replay(entry))
  Engine { database: contents, batch: Batch(), store: files }
}

// Sees the writes that haven't been committed yet.
pub fn Engine.select(edit self, written: Select) -> List<List<Value>> {
  statements.select(edit @database.tables, written)
}

// A commit would have nothing to save.
pub spec fn Engine.has_no_writes(self) -> Bool { @batch.is_empty() and @migration is none }

pub fn Engine.is_migrating(self) -> Bool { @migration is not none }

// Adds a statement to the current batch. If it fails, the whole batch is rolled back.
pub fn Engine.write(edit self, written: Write) {
  claim if fails { @has_no_writes() }

  statements.write(edit @database.tables, edit @batch, written) catch failure {
    @rollback()
    fail failure
  }
}

// Like `write`, but makes the batch a migration.
pub fn Engine.migrate(edit self, revision: Revision) {
  claim if fails { @has_no_writes() }

  var migration = @migration.take() else Migration(@database)
  migration.apply(edit @database, edit @batch, revision) catch failure {
    changes = @end_batch()
    migration.undo(edit @database, changes)
    fail failure
  }

  @migration = migration
}

pub fn Engine.rollback(edit self) {
  changes = @end_batch()
  match @migration.take() {
    some(migration) => migration.undo(edit @database, changes)
    none => batches.undo(edit @database.tables, changes)
  }
}

// Saves the current batch, or fails with a Rejection that has up to `shown` matches of each query.
pub fn Engine.commit(edit self, shown: Size) -> Changes {
  require not @is_migrating()

  spec was = old @database
  spec net = (old @batch).changes(was.tables)

  // The whole batch is inspected against every rule, and that same batch is what's saved.
  claim before inspect(rules, tables, changes) {
    identical(rules, was.rules) and identical(tables, was.tables) and identical(changes, net)
  }

  claim before Store.save(_, entry) {
    last inspect returned verdicts and all_pass(verdicts) and records(entry, net, was.tables)
  }

  claim last inspect returned verdicts and (fails Rejection) == not all_pass(verdicts)
  claim if succeeds {
    identical(result, net) and (net.is_empty() or Store.save returned _)
  }

  claim if fails Rejection { Store.save never called }
  claim identical(@database.rules, was.rules)

  // A batch is one entry, so that a crash can't keep half of it.
  claim Store.save.calls.size <= 1

  changes = @end_batch()
  verdicts = inspect(@database.rules, edit @database.tables, changes)
  @last_work = verdicts.map(verdict => verdict.work)
  breaches = @breaches(verdicts, shown)
  if not breaches.is_empty() {
    batches.undo(edit @database.tables, changes)
    fail Rejection { breaches }
  }

  if not changes.is_empty() { @store.save(@database.entry_for(changes)) }
  changes
}

// Like `commit`, for a batch that's a migration.
pub fn Engine.commit_migration(edit self, shown: Size) {
  require @is_migrating()

  spec was = old @database
  spec net = (old @batch).changes(was.tables)

  // The final tables and rules are judged with the whole batch, and they're what's saved.
  claim before Migration.judge(judged, final, changes) {
    identical(some(judged), old @migration) and identical(final, was) and identical(changes, net)
  }

  claim before Store.save(_, entry) {
    last Migration.judge(judged, final, _) returned verdicts
      and all_pass(verdicts)
      and judged.is_recorded_by(entry, final, net)
  }

  claim last Migration.judge returned verdicts and (fails Rejection) == not all_pass(verdicts)
  claim if succeeds {
    Store.save returned _ and identical(@database.rules, was.rules)
  }

  claim if fails Rejection { Store.save never called }
  claim Store.save.calls.size <= 1

  migration = @migration.take() else panic("it's a migration")
  changes = @end_batch()
  verdicts = migration.judge(edit @database, changes)
  @last_work = verdicts.map(verdict => verdict.work)
  breaches = @breaches(verdicts, shown)
  if not breaches.is_empty() {
    migration.undo(edit @database, changes)
    fail Rejection { breaches }
  }

  @store.save(migration.entry(@database, changes))
}

// There's a verdict for each rule, in the same order.
fn Engine.breaches(self, verdicts: [Verdict], shown: Size) -> List<Breach> {
  claim result.is_empty() == all_pass(verdicts)

  var breaches = List<Breach>()
  for at, verdict in verdicts {
    if verdict.violations.is_empty() { continue }
    breaches.push(@database.rules[at].breach(@database.tables, verdict.violations, shown))
  }

  breaches
}

spec fn all_pass(verdicts: [Verdict]) -> Bool {
  every verdict in verdicts { verdict.violations.is_empty() }
}

fn Engine.end_batch(edit self) -> Changes {
  replace(edit @batch, Batch()).changes(@database.tables)
}

// Makes and saves a revision that's outside any batch.
pub fn Engine.revise_alone(edit self, revision: Revision, shown: Size) {
  require @batch.is_empty(), not @is_migrating()

  match revision {
    :create_table(definition) => @create_table(definition)
    :create_rule(definition) => @create_rule(definition, shown)
    :drop_rule(name) => @drop_rule(name)
    :alter_table(_, _) | :drop_table(_) => {
      @migrate(revision)
      @commit_migration(shown)
    }
  }
}

fn Engine.create_table(edit self, definition: TableDefinition) {
  claim before Store.save(_, entry) { entry is :create_table(_) }
  claim identical(@database.rules, old @database.rules)

  schema = @database.new_schema(definition)
  @store.save(:create_table(schema))
  @database.tables.push(Table(schema))
}

// Fails with a Rejection if the records that are already there break the rule.
fn Engine.create_rule(edit self, definition: RuleDefinition, shown: Size) {
  require @batch.is_empty()

  // The rule that's run on the records is the one that's saved, and the one that takes effect.
  claim before Rule.all_violations(rule, tables) {
    identical(tables, old @database.tables) and identical(rule, rules.compile(tables, definition))
  }

  claim before Store.save(_, entry) {
    last Rule.all_violations returned found
      and found.is_empty()
      and entry is :create_rule(text)
      and text == definition.text
  }

  claim if fails Rejection(_) {
    last Rule.all_violations returned found and not found.is_empty()
  }

  claim if succeeds {
    Store.save returned _
      and identical(
        @database.rules,
        old @database.rules + [rules.compile(old @database.tables, definition)],
      )
  } else {
    identical(@database.rules, old @database.rules)
  }

  rule = @database.new_rule(definition)
  violations = rule.all_violations(edit @database.tables)
  if not violations.is_empty() {
    fail Rejection { breaches: [rule.breach(@database.tables, violations, shown)] }
  }

  @store.save(:create_rule(rule.text))
  @database.rules.push(rule)
}

fn Engine.drop_rule(edit self, name: Name) {
  claim before Store.save(_, entry) { entry is :drop_rule(saved) and saved == name.text }
  claim (fails Mistake) == (old @database.rules).all(rule => rule.name != name.text)
  claim if succeeds {
    Store.save returned _ and drops_only(name.text, old @database.rules, @database.rules)
  } else {
    identical(@database.rules, old @database.rules)
  }

  position = @database.position_of_rule(name)
  @store.save(:drop_rule(name.text))
  _ = @database.rules.remove(position)
}

// Keeps the log's size in proportion to the data.
pub fn Engine.compact_if_due(edit self) {
  require @batch.is_empty(), not @is_migrating()

  @store.compact_if_due(@database)
}

// Gives back the space of removed rows if that's most of the log, and lets other runs have the
// database. This one goes on with what's in memory, and can save no more.
pub fn Engine.end_turn(edit self) {
  require @batch.is_empty(), not @is_migrating()

  @store.end_turn(@database)
}
