// Finds the rows for one step of a join, whether a search or a check's walk is running it.
import ./queries { Expr, Step }
import ./tables { Row, Table }
import ./values { Value }

// The rows that a search reads. While the tables are split, `one_sided` has the rest of each one's
// rows, on one side of the batch.
pub data Records { tables: [Table], one_sided: [Table]? = none }

// Like `Table.visit`.
fn Records.visit(
  self,
  table: Size,
  columns: List<Int>,
  key: List<Value>,
  visitor: fn(Row) -> Bool,
) -> Bool {
  if not @tables[table].visit(columns, key, visitor) { return false }

  rest = @one_sided else return true
  rest[table].visit(columns, key, visitor)
}

// Goes through a step's lookups in turn. Its methods are in the inner loop of every join, which is
// why they're inline.
pub type Probe {
  step: read Step,
  records: Records,
  pub readonly way: Int = -1,  // This is the position of the current lookup, once there is one.
  pub readonly key: List<Value> = [],
  earlier_keys: List<List<Value>> = [],
}

pub inline fn Probe.new(step: Step, take records: Records) -> Probe { Probe { step, records } }

// Moves on to the next lookup and works out its key, or returns false if there's none.
pub inline fn Probe.advance(edit self, value_of: fn(Expr) -> Value) -> Bool {
  lookup = @step.lookups.get(@way + 1) else return false
  last_key = replace(edit @key, lookup.key.map(value_of))
  if @way >= 0 { @earlier_keys.push(last_key) }
  @way += 1
  true
}

// Like `Table.visit`, for the rows that belong to the current lookup. A shortlist has the only ones
// of its rows that are worth trying.
pub inline fn Probe.visit(
  self,
  shortlist: Frozen<List<Row>>? = none,
  visitor: fn(Row) -> Bool,
) -> Bool {
  if shortlist is some(rows) { return rows.all(row => not @owns(row) or visitor(row)) }

  columns = @step.lookups[@way].columns
  @records.visit(@step.source.table, columns, @key, row => not @owns(row) or visitor(row))
}

// A row that several lookups find belongs to the first of them.
inline fn Probe.owns(self, row: Row) -> Bool {
  every way, key in @earlier_keys {
    any at, column in @step.lookups[way].columns { row[column] != key[at] }
  }
}
