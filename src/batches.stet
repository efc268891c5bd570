// A batch edits the tables in place, so that each statement sees the ones before it. It remembers
// where each row came from, which gives its net changes and a way back.
import ./tables { Row, Schema, Table }
import ./values { Value }

// One side of a batch: the state before it or the state after it.
pub type Side = before | after

pub fn Side.other(self) -> Side {
  if self == :before { :after } else { :before }
}

// What a batch did to one row. An insert has no `before`, and a delete has no `after`.
pub data Change { before: Row?, after: Row? }

pub fn Change.row(self, side: Side) -> Row? {
  if side == :before { @before } else { @after }
}

// The changes to each table that has any, by the table's position.
pub type Changes = Map<Size, List<Change>>

// `repeat` couldn't be written, because `holder` has its key.
pub data DuplicateKey { schema: Frozen<Schema>, holder: Row, repeat: Row }

pub fn insert_new(edit table: Table, row: Row) {
  if not table.insert(row) {
    fail DuplicateKey { schema: table.schema, holder: table.rows[table.key_of(row)], repeat: row }
  }
}

// What a batch has done to one table so far. If the batch has changed the table's key, then rows
// from before it can share a key, or even be equal.
type Draft {
  // For the key of each row that the batch wrote, the row that it was before the batch, if any.
  origins: Map<List<Value>, Row?> = Map(),
  // The rows from before the batch that are gone.
  deleted: List<Row> = [],
}

// Returns the row's origin.
fn Draft.remove(edit self, edit table: Table, row: Row) -> Row? {
  key = table.key_of(row)
  if not table.remove(key) { panic("only a row that was found is removed") }
  @origins.swap_remove(key) else some(row)
}

fn Draft.add(edit self, edit table: Table, row: Row, origin: Row?) {
  insert_new(edit table, row)
  @origins.put(table.key_of(row), origin)
}

fn Draft.discard(edit self, take origin: Row?) {
  if origin is some(row) { @deleted.push(row) }
}

// Returns the rows that the batch took away and wrote again, maybe as an update of another row.
fn Draft.restored(self, table: Table) -> Set<Row> {
  taken = @origins.filter_map((_, origin) => copy origin) + @deleted
  Set.of(taken.filter(row => {
    key = table.key_of(row)
    table.rows.get(key) == row and @origins.has(key)
  }))
}

// If a became b, and another b became c, then b hasn't changed, and c counts as coming from a.
// Each restored row makes up for only one old row, so it's then removed from `unpaired`.
fn Draft.net_origin(self, table: Table, edit unpaired: Set<Row>, take origin: Row?) -> Row? {
  var row = try origin
  while unpaired.swap_remove(row) { row = try @origins[table.key_of(row)] }
  row
}

// An insert under a deleted row's key counts as an update of that row.
fn Draft.changes(self, table: Table) -> List<Change> {
  restored = @restored(table)
  var unpaired = copy restored, deleted = Map<List<Value>, Row>(), changes = List<Change>()
  for origin in @deleted {
    row = @net_origin(table, edit unpaired, origin) else continue
    key = table.key_of(row)
    if deleted.has(key) {
      changes.push(Change { before: row, after: none })
    } else {
      deleted.put(key, row)
    }
  }

  for key, origin in @origins {
    after = table.rows[key]
    if restored.has(after) { continue }

    before = @net_origin(table, edit unpaired, origin) else deleted.swap_remove(key)
    changes.push(Change { before, after })
  }

  for _, row in deleted { changes.push(Change { before: row, after: none }) }
  changes
}

pub type Batch { drafts: Map<Size, Draft> = Map() }

pub fn Batch.new() -> Batch { Batch {} }

pub fn Batch.is_empty(self) -> Bool { @drafts.is_empty() }

pub fn Batch.insert(edit self, edit tables: List<Table>, table: Size, row: Row) {
  @drafts.get_or_insert(table, Draft {}).add(edit tables[table], row, none)
}

pub fn Batch.delete(edit self, edit tables: List<Table>, table: Size, row: Row) {
  edit draft = @drafts.get_or_insert(table, Draft {})
  draft.discard(draft.remove(edit tables[table], row))
}

// Replaces the first row of each pair with the second, all at once, so that rows can trade keys.
pub fn Batch.update(edit self, edit tables: List<Table>, table: Size, pairs: [(Row, Row)]) {
  edit draft = @drafts.get_or_insert(table, Draft {})
  origins = pairs.map(pair => draft.remove(edit tables[table], pair.0))
  for at, pair in pairs {
    draft.add(edit tables[table], pair.1, origins[at]) catch duplicate {
      for origin in origins[at..] { draft.discard(origin) }
      fail duplicate
    }
  }
}

// Forgets what the batch has done to a table, and returns the net effect of that.
pub fn Batch.take_changes(edit self, tables: [Table], table: Size) -> List<Change> {
  draft = @drafts.swap_remove(table) else return []
  draft.changes(tables[table])
}

// The opposite of `take_changes`. The table has to be in the state after the changes.
pub fn Batch.put_changes(edit self, tables: [Table], table: Size, changes: [Change]) {
  var draft = Draft {}
  for change in changes {
    match change.after {
      some(row) => draft.origins.put(tables[table].key_of(row), change.before)
      none => draft.discard(change.before)
    }
  }

  @drafts.put(table, draft)
}

// Moves the later tables up, after one whose changes were taken has been dropped.
pub fn Batch.close_gap(edit self, dropped: Size) {
  drafts = replace(edit @drafts, Map())
  for table, draft in take drafts {
    @drafts.put(if table > dropped { table - 1 } else { table }, draft)
  }
}

// Returns the batch's net effect. A row that ends as it began isn't in it.
pub fn Batch.changes(self, tables: [Table]) -> Changes {
  var all: Changes = Map()
  for table, draft in @drafts {
    changes = draft.changes(tables[table])
    if not changes.is_empty() { all.put(table, changes) }
  }

  all
}

// Puts the tables back as they were before the changes.
pub fn undo(edit tables: List<Table>, changes: Changes) {
  for position, of_table in changes { undo_table(edit tables[position], of_table) }
}

pub fn undo_table(edit table: Table, changes: [Change]) {
  for change in changes {
    row = change.after else continue
    if not table.remove(table.key_of(row)) { panic("the table starts after the batch") }
  }

  for change in changes {
    row = change.before else continue
    if not table.insert(row) { panic("its keys were unique before the batch") }
  }
}
