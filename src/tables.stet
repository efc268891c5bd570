// A table's rows in memory, and the indexes that find them.
import ./bulk { Bulk }
import ./values { Kind, Value }

// A row is shared by its table, that table's indexes and any batch that has changed it.
pub type Row = Frozen<List<Value>>

pub data Column { name: Text, kind: Kind }

// `key` has the positions of the primary key's columns.
pub data Schema { name: Text, columns: List<Column>, key: List<Int> }

pub fn Schema.position_of(self, name: Str) -> Int? {
  @columns.find_where(column => column.name == name)
}

pub fn Schema.kinds(self) -> List<Kind> { @columns.map(column => column.kind) }

pub fn Schema.columns_text(self) -> Text {
  @columns.map(column => "{column.name} {column.kind.name}").join(", ")
}

// Returns what a row has in these columns.
pub fn project(row: Row, columns: [Int]) -> List<Value> {
  claim result == values_in(row, columns)

  columns.map(column => row[column])
}

// `project` panics if a column is missing, so the answer for that doesn't matter.
pub spec fn values_in(row: Row, columns: [Int]) -> List<Value> {
  columns.map(column => row.get(column) else :bool(false))
}

// Orders lists of the same kinds by the first value in which they differ.
pub fn comes_before(first: [Value], second: [Value]) -> Bool {
  for at, value in first {
    if value != second[at] { return value.is_at_most(second[at]) }
  }

  false
}

// Rows, grouped by what they have in some columns.
type Index { columns: List<Int>, groups: Map<List<Value>, Set<Row>> = Map() }

spec fn Index.lists(self, row: Row, values: List<Value>) -> Bool {
  @groups.get(values) is some(group) and group.has(row)
}

// It lists each of these rows under its values, and nothing else.
spec fn Index.is_exact(self, rows: Map<List<Value>, Row>, key: [Int]) -> Bool {
  every row: Row {
    every values: List<Value> {
      @lists(row, values)
        == (rows.get(values_in(row, key)) == row and values == values_in(row, @columns))
    }
  }
}

fn Index.add(edit self, row: Row) {
  claim every other: Row {
    every values: List<Value> {
      @lists(other, values)
        == ((old self).lists(other, values)
          or (other == row and values == values_in(row, @columns)))
    }
  }

  @groups.get_or_insert(project(row, @columns), Set()).add(row)
}

fn Index.remove(edit self, row: Row) {
  claim every other: Row {
    every values: List<Value> {
      @lists(other, values)
        == ((old self).lists(other, values)
          and not (other == row and values == values_in(row, @columns)))
    }
  }

  values = project(row, @columns)
  edit group = @groups.get(values) else panic("every row is in every index")
  group.swap_remove(row)
  if group.is_empty() { @groups.swap_remove(values) }
}

pub type Table {
  pub readonly schema: Frozen<Schema>,
  pub readonly rows: Map<List<Value>, Row> = Map(),
  pub readonly bulk: Bulk = Bulk {},
  indexes: List<Index> = [],
}
  // Each row is under its own key, and no index is ever stale.
  claim every key, row in @rows { key == values_in(row, @schema.key) }
  claim every index in @indexes { index.is_exact(@rows, @schema.key) }

pub fn Table.new(take schema: Schema) -> Table { Table { schema: Frozen.of(schema) } }

// The two can differ only in their names and their indexes.
pub spec fn Table.has_records_of(self, other: Table) -> Bool {
  identical(@rows, other.rows)
    and @schema.key == other.schema.key
    and @schema.columns.size == other.schema.columns.size
    and every at, column in @schema.columns { column.kind == other.schema.columns[at].kind }
}

// Returns the same rows under a schema that differs only in its names.
pub fn Table.renamed(self, take schema: Schema) -> Table {
  require schema.key == @schema.key

  Table { schema: Frozen.of(schema), rows: @rows, bulk: @bulk }
}

pub fn Table.emptied(self) -> Table { Table { schema: @schema } }

pub fn Table.key_of(self, row: Row) -> List<Value> { project(row, @schema.key) }

// Returns false, and changes nothing, if the row's key is taken.
pub fn Table.insert(edit self, row: Row) -> Bool {
  key = @key_of(row)
  if @rows.has(key) { return false }
  @rows.put(key, row)
  @bulk.add(bulk.of_row(row))
  for edit index in @indexes { index.add(row) }
  true
}

// Returns false if no row has this key.
pub fn Table.remove(edit self, key: List<Value>) -> Bool {
  row = @rows.swap_remove(key) else return false
  @bulk.subtract(bulk.of_row(row))
  for at, edit index in @indexes {
    invariant every n, other in @indexes {
      other.is_exact(if n < at { @rows } else { old @rows }, @schema.key)
    }

    index.remove(row)
  }

  true
}

// Builds the index that `visit` needs for these columns, unless it's there or none is needed.
pub fn Table.ensure_index(edit self, columns: List<Int>) {
  if columns.is_empty() or columns == @schema.key { return }
  if @indexes.any(index => index.columns == columns) { return }

  var index = Index { columns }
  for _, row in @rows {
    invariant every other: Row {
      every values: List<Value> {
        index.lists(other, values)
          == (@rows.get(values_in(other, @schema.key)) == other
            and not _rest.has(values_in(other, @schema.key))
            and values == values_in(other, columns))
      }
    }

    index.add(row)
  }

  @indexes.push(index)
}

// Passes `visitor` each row that has these values in these columns, until it returns false.
// Returns whether it got to the end.
pub fn Table.visit(
  self,
  columns: List<Int>,
  values: List<Value>,
  visitor: fn(Row) -> Bool,
) -> Bool {
  if columns.is_empty() { return @rows.all((_, row) => visitor(row)) }
  if columns == @schema.key { return visitor(@rows.get(values) else return true) }

  index = @indexes.first_where(index => index.columns == columns)
    else panic("an index is built before it's used")
  group = index.groups.get(values) else return true
  group.all(visitor)
}
