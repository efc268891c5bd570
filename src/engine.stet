// An open database. Nothing is saved except through here.
import ./batches { Batch, Changes, move_to }
import ./database { Database }
import ./resolver { schema_of }
import ./statements
import ./store { Store }
import ./syntax { Select, TableDefinition, Write }
import ./tables { Table }
import ./values { Value }

// After a failure to save, memory may be ahead of the disk, so the engine has to be dropped.
pub unique type Engine { pub readonly database: Database, batch: Batch, store: Store }

// Creates an empty database if the folder has none.
pub fn open(folder: Path) -> Engine {
  var contents = Database {}
  files = store.open(folder, entry => contents.replay(entry))
  Engine { database: contents, batch: Batch(), store: files }
}

// Sees the writes that haven't been committed yet.
pub fn Engine.select(edit self, written: Select) -> List<List<Value>> {
  statements.select(edit @database.tables, written)
}

// Adds a statement to the current batch. If it fails, the whole batch is rolled back.
pub fn Engine.write(edit self, written: Write) {
  statements.write(edit @database.tables, edit @batch, written) catch mistake {
    @rollback()
    fail mistake
  }
}

pub fn Engine.rollback(edit self) {
  changes = @end_batch()
  move_to(:before, edit @database.tables, changes)
}

pub fn Engine.commit(edit self) -> Changes {
  changes = @end_batch()
  if not changes.is_empty() { @store.save(@database.entry_for(changes)) }
  changes
}

fn Engine.end_batch(edit self) -> Changes {
  replace(edit @batch, Batch()).changes(@database.tables)
}

pub fn Engine.create_table(edit self, definition: TableDefinition) {
  name = definition.name
  if @database.tables.any(table => table.schema.name == name.text) {
    fail name.mistake("there's already a table {name.text}")
  }

  schema = schema_of(definition)
  @store.save(:create_table(schema))
  @database.tables.push(Table(schema))
}

// Keeps the log's size in proportion to the data.
pub fn Engine.compact_if_due(edit self) {
  require @batch.is_empty()

  @store.compact_if_due(put => @database.dump(put))
}
