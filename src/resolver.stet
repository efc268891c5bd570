// Looks up the names in a parsed query or table, and checks its kinds.
import ./planner
import ./queries { Aggregate, Cell, Expr, Query, Source, always, one }
import ./simplify
import ./syntax { Select, TableDefinition, Term }
import ./tables { Column, Schema, Table }
import ./tokens { Mistake, Name }
import ./values { Kind }

// The tables of the database, and the sources that a term can name, with the innermost query last.
pub type Scope { schemas: List<Frozen<Schema>>, levels: List<List<Source>> = [] }

pub fn Scope.new(tables: [Table]) -> Scope { Scope { schemas: tables.map(table => table.schema) } }

pub fn Scope.find_table(self, name: Name) -> Size {
  @schemas.find_where(schema => schema.name == name.text)
    else fail name.mistake("there's no table {name.text}")
}

// Returns the scope inside a query that has these sources.
pub fn Scope.inside(self, sources: List<Source>) -> Scope {
  Scope { ..self, levels: @levels + [sources] }
}

// Compiles a select's sources, condition and amount. The terms that it lists are only checked.
pub fn Scope.query(self, select: Select, aggregate: Aggregate) -> Query {
  claim if succeeds {
    result.aggregate == aggregate and result.first_slot == @levels.sum(level => level.size)
  }

  first_slot = @levels.sum(level => level.size)
  sources = @sources(select.sources, first_slot)
  inner = @inside(sources)
  condition = if select.condition is some(term) { inner.expr_of_kind(term, :bool) } else { always }
  amount = if select.output is :sum(term) { inner.expr_of_kind(term, :int) } else { one }
  if select.output is :terms(terms) {
    for term in terms { _ = inner.expr(term) }
  }

  var inputs = List<Cell>()
  for cell in condition.cells() + amount.cells() {
    if cell.slot < first_slot { inputs.push_unique(cell) }
  }

  plan = planner.plan(sources, condition)
  Query { id: select.at, aggregate, first_slot, sources, condition, amount, inputs, plan }
}

// Compiles a select whose matches are what matters, as in a rule or after `exists`. In SQL, a count
// or a sum returns a row even if nothing matches, which is never what's meant there.
pub fn Scope.row_query(self, select: Select) -> Query {
  claim if succeeds and @levels.is_empty() {
    result.aggregate is :exists and result.first_slot == 0
  }

  if select.is_total() {
    fail Mistake {
      at: select.at,
      message: "a count or a sum always returns a row, so compare it in a `where`",
    }
  }

  @query(select, :exists)
}

// Returns the kind of each column of a select's result.
pub fn Scope.kinds(self, select: Select) -> List<Kind> {
  sources = @sources(select.sources, @levels.sum(level => level.size))
  match select.output {
    :everything => sources.flat_map(source => source.schema.kinds())
    :terms(terms) => terms.map(term => @inside(sources).expr(term).1)
    :count | :sum(_) => [:int]
  }
}

fn Scope.sources(self, written: [syntax.Source], first_slot: Int) -> List<Source> {
  var sources = List<Source>()
  for source in written {
    alias = source.alias.text
    if sources.any(earlier => earlier.alias == alias) {
      fail source.alias.mistake("two tables are called {alias} here, so give one an alias")
    }

    table = @find_table(source.table)
    slot = first_slot + sources.size
    has_alias = source.alias != source.table
    sources.push(Source { slot, table, alias, has_alias, schema: @schemas[table] })
  }

  sources
}

pub fn Scope.expr_of_kind(self, term: Term, wanted: Kind) -> Expr {
  (expr, kind) = @expr(term)
  if kind != wanted {
    fail Mistake { at: term.at, message: "expected {wanted.name}, but this is {kind.name}" }
  }

  expr
}

pub fn Scope.expr(self, term: Term) -> (Expr, Kind) {
  match term.form {
    :literal(value) => (:constant(value), value.kind())
    :column(alias, name) => @cell(alias, name)
    :negation(inner) => (simplify.negation(@expr_of_kind(inner, :bool)), :bool)
    :binary(operator, left_term, right_term) => {
      (left, left_kind) = @expr(left_term)
      (right, right_kind) = @expr(right_term)
      kind = operator.result_kind(left_kind, right_kind) else {
        message = "`{operator.symbol}` can't take {left_kind.name} and {right_kind.name}"
        fail Mistake { at: term.at, message }
      }

      (simplify.binary(operator, left, right), kind)
    }
    :exists(select) => (:subquery(Frozen.of(@row_query(select))), :bool)
    :total(select) => {
      if not select.is_total() {
        fail Mistake { at: term.at, message: "expected count(*), sum(...) or `exists`" }
      }

      (:subquery(Frozen.of(@query(select, :total))), :int)
    }
  }
}

fn Scope.cell(self, alias: Name?, name: Name) -> (Expr, Kind) {
  (source, position) = @column(alias, name)
  kind = source.schema.columns[position].kind
  (:cell(Cell { slot: source.slot, position, kind, name: "{source.alias}.{name.text}" }), kind)
}

// As in SQL, the innermost query that has the alias, or else the column, hides the others.
fn Scope.column(self, alias: Name?, name: Name) -> (Source, Size) {
  for level in reverse @levels {
    found = level.filter(source => match alias {
      some(wanted) => source.alias == wanted.text
      none => source.schema.position_of(name.text) is not none
    })

    if found.size > 1 {
      fail name.mistake("more than one table here has a column {name.text}")
    }

    [source] = found else continue
    return (source, find_column(source.schema, name))
  }

  if alias is some(wanted) { fail wanted.mistake("no table here is called {wanted.text}") }
  fail name.mistake("no table here has a column {name.text}")
}

// What a table in a `from`, or a column in a term, refers to. `table_at` is the offset at which
// that has the table's own name, and not an alias.
pub data Referent { source: Source, table_at: Size?, column: ColumnMention? }

pub data ColumnMention { at: Size, position: Size }

// Returns what each name of a table or a column refers to. This goes by the syntax, since a
// compiled query has lost the terms that it only lists.
pub fn Scope.referents(self, select: Select) -> List<Referent> {
  sources = @sources(select.sources, @levels.sum(level => level.size))
  inner = @inside(sources)
  var found = List.filled_by(sources.size, at => {
    Referent { source: sources[at], table_at: select.sources[at].table.at, column: none }
  })

  match select.output {
    :everything | :count => {}
    :sum(amount) => found += inner.referents_in(amount)
    :terms(terms) => for term in terms { found += inner.referents_in(term) }
  }

  if select.condition is some(condition) { found += inner.referents_in(condition) }
  found
}

fn Scope.referents_in(self, term: Term) -> List<Referent> {
  match term.form {
    :literal(_) => []
    :column(alias, name) => {
      (source, position) = @column(alias, name)
      table_at = if source.has_alias { none } else { alias?.at }
      [Referent { source, table_at, column: ColumnMention { at: name.at, position } }]
    }
    :binary(_, left, right) => @referents_in(left) + @referents_in(right)
    :negation(inner) => @referents_in(inner)
    :exists(select) | :total(select) => @referents(select)
  }
}

// Checks that a table could be given this name.
pub fn check_table_name(tables: [Table], name: Name) {
  if tables.any(table => table.schema.name == name.text) {
    fail name.mistake("there's already a table {name.text}")
  }
}

pub fn find_column(schema: Schema, name: Name) -> Size {
  schema.position_of(name.text) else fail name.mistake("{schema.name} has no column {name.text}")
}

pub fn find_key(schema: Schema, names: [Name]) -> List<Int> {
  var key = List<Int>()
  for name in names {
    position = find_column(schema, name)
    if key.has(position) { fail named_twice(name) }
    key.push(position)
  }

  key
}

// A table with no primary key is a set of rows, so all its columns are its key.
pub fn schema_of(definition: TableDefinition) -> Schema {
  var schema = Schema { name: definition.name.text, columns: [], key: [] }
  for column in definition.columns {
    name = column.name
    if schema.position_of(name.text) is not none { fail named_twice(name) }
    schema.columns.push(Column { name: name.text, kind: column.kind })
  }

  schema.key = find_key(schema, definition.key)
  if schema.key.is_empty() {
    schema.key = List.filled_by(schema.columns.size, position => position)
  }

  schema
}

pub fn named_twice(column: Name) -> Mistake {
  column.mistake("the column {column.text} is named twice")
}
