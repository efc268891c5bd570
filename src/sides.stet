// Holds the tables on both sides of a batch at once, so that a check can test each suspect that it
// finds before the batch, and needn't keep them all for later.
import ./batches { Changes, Side }
import ./tables { Row, Table }

// The rows that each table has on just one side.
pub type Sides { before: List<Table>, after: List<Table> }

// The tables have to be in the state after the changes. They're left with only the rows that both
// sides have, until `rejoin`.
pub fn split(edit tables: List<Table>, changes: Changes) -> Sides {
  var before = tables.map(table => table.emptied()), after = copy before
  for position, of_table in changes {
    for change in of_table {
      if change.before is some(row) { add(edit before[position], row) }
      if change.after is some(row) {
        edit table = tables[position]
        if not table.remove(table.key_of(row)) { panic("the tables start after the batch") }
        add(edit after[position], row)
      }
    }
  }

  Sides { before, after }
}

fn add(edit table: Table, row: Row) {
  if not table.insert(row) { panic("keys are unique on both sides of a batch") }
}

pub fn Sides.only_on(self, side: Side) -> edit List<Table> {
  if side == :before { @before } else { @after }
}

pub fn Sides.rejoin(take self, edit tables: List<Table>) {
  for position, added in @after {
    for _, row in added.rows { add(edit tables[position], row) }
  }
}
