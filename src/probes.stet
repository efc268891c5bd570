// Finds the rows for one step of a join, whether a search or a check's walk is running it.
import ./queries { Step }
import ./tables { Row, Table }
import ./values { Value }

// The rows that a search reads. While the tables are split, `one_sided` has the rest of each one's
// rows, on one side of the batch.
pub data Records { tables: [Table], one_sided: [Table]? = none }

// Like `Table.visit`.
fn Records.visit(
  self,
  table: Size,
  columns: List<Int>,
  key: List<Value>,
  visitor: fn(Row) -> Bool,
) -> Bool {
  if not @tables[table].visit(columns, key, visitor) { return false }

  rest = @one_sided else return true
  rest[table].visit(columns, key, visitor)
}

// One of a step's lookups, with its key worked out. `way` is its position among them. Its methods
// are in the inner loop of every join, which is why they're inline.
pub data Probe { step: read Step, way: Int, key: read List<Value>, earlier_keys: [List<Value>] }

// Like `Table.visit`, for the rows that belong to this lookup. A shortlist has the only ones
// of its rows that are worth trying.
pub inline fn Probe.visit(
  self,
  records: Records,
  shortlist: Frozen<List<Row>>? = none,
  visitor: fn(Row) -> Bool,
) -> Bool {
  if shortlist is some(rows) { return rows.all(row => not @owns(row) or visitor(row)) }

  columns = @step.lookups[@way].columns
  records.visit(@step.source.table, columns, @key, row => not @owns(row) or visitor(row))
}

// A row that several lookups find belongs to the first of them.
inline fn Probe.owns(self, row: Row) -> Bool {
  every way, key in @earlier_keys {
    any at, column in @step.lookups[way].columns { row[column] != key[at] }
  }
}
