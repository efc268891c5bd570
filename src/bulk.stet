// Estimates what some rows cost, to tell when a log is mostly of rows that are gone.
import ./tables { Row }

pub data Bulk { rows: Int = 0, values: Int = 0, text_bytes: Int = 0 }

pub fn of_row(row: Row) -> Bulk {
  text_bytes = row.sum(value => if value is :text(text) { text.size } else { 0 })
  Bulk { rows: 1, values: row.size, text_bytes }
}

pub fn Bulk.add(edit self, other: Bulk) {
  @rows += other.rows
  @values += other.values
  @text_bytes += other.text_bytes
}

pub fn Bulk.subtract(edit self, other: Bulk) {
  @rows -= other.rows
  @values -= other.values
  @text_bytes -= other.text_bytes
}

// These are rough counts of bytes. Short rows take far more of memory than of the disk.
fn Bulk.on_disk(self) -> Int { @text_bytes + 4 * @values }
fn Bulk.in_memory(self) -> Int { @text_bytes + 32 * @values + 200 * @rows }

// Returns whether it's over twice the other in either way, and by more than `spare_bytes`.
pub fn Bulk.dwarfs(self, other: Bulk, spare_bytes: Size) -> Bool {
  @on_disk() > 2 * other.on_disk() + spare_bytes
    or @in_memory() > 2 * other.in_memory() + spare_bytes
}
