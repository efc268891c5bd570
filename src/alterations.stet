// Changes the columns, the key or the names of a table, by building a new one.
import ./batches { Change, insert_new }
import ./resolver { check_table_name, find_column, find_key }
import ./rules { Effect }
import ./syntax { TableRevision }
import ./tables { Column, Row, Schema, Table, comes_before }
import ./tokens { Name }
import ./values { Value }

pub type Alteration =
  | add_column(Column, default: Value)
  | drop_column(position: Size)
  | set_key(List<Int>)
  | rename_column(position: Size, to: Text)
  | rename_table(to: Text)

// Looks up the names in a revision of the table at this position, and checks that it's allowed.
pub fn resolve(tables: [Table], table: Size, revision: TableRevision) -> Alteration {
  schema = tables[table].schema
  match revision {
    :add_column(column, default) => {
      name = column.name
      check_column_name(schema, name)
      if default.kind() != column.kind {
        fail name.mistake(
          "{name.text} is {column.kind.name}, but its default is {default.kind().name}"
        )
      }

      :add_column(Column { name: name.text, kind: column.kind }, default)
    }
    :drop_column(name) => {
      position = find_column(schema, name)
      if schema.key.has(position) {
        fail name.mistake("{name.text} is in the key of {schema.name}")
      }

      :drop_column(position)
    }
    :set_key(names) => :set_key(find_key(schema, names))
    :rename_column(name, to) => {
      position = find_column(schema, name)
      check_column_name(schema, to)
      :rename_column(position, to.text)
    }
    :rename_table(to) => {
      check_table_name(tables, to)
      :rename_table(to.text)
    }
  }
}

fn check_column_name(schema: Schema, name: Name) {
  if schema.position_of(name.text) is not none {
    fail name.mistake("{schema.name} already has a column {name.text}")
  }
}

pub table Alteration.effect(self) -> Effect {
  :rename_column(_, _) or :rename_table(_)            => :renamed
  :add_column(_, _) or :drop_column(_) or :set_key(_) => :reshaped
}

pub fn Alteration.schema(self, take schema: Schema) -> Schema {
  var altered = schema
  match self {
    :add_column(column, _) => altered.columns.push(column)
    :drop_column(position) => {
      _ = altered.columns.remove(position)
      altered.key = altered.key.map(column => if column > position { column - 1 } else { column })
    }
    :set_key(key) => altered.key = key
    :rename_column(position, name) => altered.columns[position].name = name
    :rename_table(name) => altered.name = name
  }

  altered
}

// Every column that's still there has the value that it had, wherever it now stands and whatever
// it's called.
pub proof fn columns_keep_their_values(alteration: Alteration, schema: Schema, row: Row) {
  require row.size == schema.columns.size
  claim if alteration.schema(schema) returns altered {
    if alteration.row(row) returns values {
      values.size == altered.columns.size and every at, column in altered.columns {
        (alteration is :add_column(added, default) and column == added and values[at] == default)
          or (alteration is :rename_column(position, _)
            and at == position
            and values[at] == row[at])
          or any was, earlier in schema.columns { earlier == column and row[was] == values[at] }
      }
    }
  }
}

pub fn Alteration.row(self, row: Row) -> Row {
  match self {
    :add_column(_, default) => Frozen.of(row.value + [default])
    :drop_column(position) => Frozen.of(row[..position] + row[position + 1..])
    :set_key(_) | :rename_column(_, _) | :rename_table(_) => row
  }
}

// Fails with the first DuplicateKey in sorted order, which only a new key can cause.
pub fn Alteration.table(self, table: Table) -> Table {
  schema = @schema(table.schema.value)
  match @effect() {
    :renamed => table.renamed(schema)
    :reshaped => @filled(Table(schema), table.rows.values())
  }
}

fn Alteration.filled(self, take empty: Table, take old_rows: List<Row>) -> Table {
  var altered = empty, rows = old_rows
  if self is :set_key(_) {
    rows.sort_with((first, second) => comes_before(first, second))
  }

  for row in rows { insert_new(edit altered, @row(row)) }
  altered
}

// A batch's change to a row, as it would be if the table had been altered before the batch.
pub fn Alteration.change(self, change: Change) -> Change {
  Change { before: change.before.map(row => @row(row)), after: change.after.map(row => @row(row)) }
}
