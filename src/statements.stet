// Runs the statements that read and write rows.
import ./batches { Batch }
import ./queries { Expr }
import ./resolver { Scope, find_column, named_twice }
import ./search { Search, prepare, prepare_expr }
import ./syntax { Assignment, NewRow, Select, Source, Term, Write }
import ./tables { Row, Schema, Table }
import ./tokens { Mistake, Name }
import ./values { Value }

// Returns the rows of the result, in the order of the records that they came from.
pub fn select(edit tables: List<Table>, written: Select) -> List<List<Value>> {
  scope = Scope(tables)
  if written.is_total() {
    total = Expr.subquery(Frozen.of(scope.query(written, :total)))
    prepare_expr(edit tables, total)
    var finder = Search(tables)
    return [[finder.value(total)]]
  }

  query = scope.row_query(written)
  inner = scope.inside(query.sources)
  exprs: List<Expr> = if written.output is :terms(terms) {
    terms.map(term => inner.expr(term).0)
  } else {
    []
  }

  results(edit tables, query, exprs).map(((rows, computed)) => {
    if exprs.is_empty() { rows.flat_map(row => copy row.value) } else { copy computed }
  })
}

// Returns each of the query's matches, with the values that `exprs` have there.
fn results(
  edit tables: List<Table>,
  query: queries.Query,
  exprs: [Expr],
) -> List<(search.Match, List<Value>)> {
  prepare(edit tables, query.plan)
  for expr in exprs { prepare_expr(edit tables, expr) }

  var finder = Search(tables)
  finder.matches(query).map(rows => {
    finder.fill_match(query, rows)
    (copy rows, exprs.map(expr => finder.value(expr)))
  })
}

// If this fails, the batch may have part of the statement, so it has to be rolled back.
pub fn write(edit tables: List<Table>, edit batch: Batch, written: Write) {
  match written {
    :insert(name, rows) => insert(edit tables, edit batch, name, rows)
    :insert_selected(name, source) => insert_selected(edit tables, edit batch, name, source)
    :update(target, assignments, condition) =>
      update(edit tables, edit batch, rows_of(target, condition), assignments)
    :delete(target, condition) => delete(edit tables, edit batch, rows_of(target, condition))
  }
}

fn rows_of(target: Source, condition: Term?) -> Select {
  Select { at: target.table.at, output: :everything, sources: [target], condition }
}

fn insert(edit tables: List<Table>, edit batch: Batch, name: Name, rows: [NewRow]) {
  table = Scope(tables).find_table(name)
  schema = tables[table].schema
  kinds = schema.kinds()
  for row in rows {
    if row.values.map(value => value.kind()) != kinds { fail wrong_kinds(schema, row.at) }
    batch.insert(edit tables, table, Frozen.of(row.values))
  }
}

// The whole result is worked out before any row is inserted.
fn insert_selected(edit tables: List<Table>, edit batch: Batch, name: Name, source: Select) {
  scope = Scope(tables)
  table = scope.find_table(name)
  schema = tables[table].schema
  if scope.kinds(source) != schema.kinds() { fail wrong_kinds(schema, source.at) }

  rows = select(edit tables, source)
  for row in rows {
    for value in row { check_fit(value, source.at) }
  }

  for row in take rows { batch.insert(edit tables, table, Frozen.of(row)) }
}

fn wrong_kinds(schema: Schema, at: Size) -> Mistake {
  Mistake { at, message: "a row of {schema.name} is ({schema.columns_text()})" }
}

fn check_fit(value: Value, at: Size) {
  if value is :huge(_) or (value is :int(number) and Int.of(number) is none) {
    fail Mistake { at, message: "{value} doesn't fit in 64 bits" }
  }
}

// Every new value is worked out before any row changes.
fn update(edit tables: List<Table>, edit batch: Batch, targets: Select, assignments: [Assignment]) {
  scope = Scope(tables)
  query = scope.row_query(targets)
  source = query.sources[0]
  var positions = List<Size>(), exprs = List<Expr>()
  for assignment in assignments {
    position = find_column(source.schema, assignment.column)
    if positions.has(position) { fail named_twice(assignment.column) }
    positions.push(position)
    kind = source.schema.columns[position].kind
    exprs.push(scope.inside(query.sources).expr_of_kind(assignment.value, kind))
  }

  pairs = results(edit tables, query, exprs).map(((rows, computed)) => {
    var updated = rows[0].value
    for at, value in computed {
      check_fit(value, assignments[at].column.at)
      updated[positions[at]] = value
    }

    (copy rows[0], Frozen.of(updated))
  })

  batch.update(edit tables, source.table, pairs)
}

fn delete(edit tables: List<Table>, edit batch: Batch, targets: Select) {
  query = Scope(tables).row_query(targets)
  for (rows, _) in results(edit tables, query, []) {
    batch.delete(edit tables, query.sources[0].table, rows[0])
  }
}
