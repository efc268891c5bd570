// Parses a script, one statement at a time.
import ./syntax {
  Assignment, ColumnDefinition, Form, NewRow, Output, Revision, RuleDefinition, Select, Source,
  Statement, TableDefinition, TableRevision, Term, Write,
}
import ./tokens { Mistake, Name, Tokens }
import ./values { Kind, Operator, Value, not_precedence }

// Every later stage recurses over terms, so this keeps them all within the stack.
const deepest_term = 1000

pub fn statement(edit input: Tokens) -> Statement {
  at = input.here()
  parsed = bare_statement(edit input) catch TooDeep(_) { fail too_deep(at) }
  input.demand(";")
  parsed
}

// Returns none unless the text is a statement that creates a rule.
pub fn rule(text: Str) -> RuleDefinition? {
  var input = Tokens(text)
  parsed = statement(edit input) catch Mistake(_) { return none }
  :revision(:create_rule(definition)) = parsed else return none
  definition
}

fn too_deep(at: Size) -> Mistake { Mistake { at, message: "this is nested too deeply" } }

fn bare_statement(edit input: Tokens) -> Statement {
  at = input.here()
  if input.eat("insert") { return :write(insert(edit input)) }
  if input.eat("update") { return :write(update(edit input)) }
  if input.eat("delete") { return :write(delete(edit input)) }
  if input.eat("select") { return :select(select(edit input, at)) }
  if input.eat("begin") { return :begin }
  if input.eat("commit") { return :commit }
  if input.eat("rollback") { return :rollback }
  if input.eat("explain") { return :explain(input.name()) }
  if input.eat("show") {
    input.demand("schema")
    return :show_schema
  }

  :revision(revision(edit input, at))
}

fn revision(edit input: Tokens, at: Size) -> Revision {
  if input.eat("alter") {
    input.demand("table")
    return :alter_table(input.name(), table_revision(edit input))
  }

  if input.eat("drop") {
    if input.eat("table") { return :drop_table(input.name()) }
    if input.eat("rule") { return :drop_rule(input.name()) }
    fail input.expected("`table` or `rule`")
  }

  if not input.eat("create") { fail input.expected("a statement") }
  if input.eat("table") { return :create_table(table_definition(edit input)) }
  if input.eat("rule") { return :create_rule(rule_definition(edit input, at)) }
  fail input.expected("`table` or `rule`")
}

fn parenthesized_list<T>(edit input: Tokens, item: fn(edit Tokens) -> T fails Mistake) -> List<T> {
  input.demand("(")
  items = input.list(item)
  input.demand(")")
  items
}

fn table_definition(edit input: Tokens) -> TableDefinition {
  name = input.name()
  input.demand("(")
  var columns: List<ColumnDefinition> = [column_definition(edit input)], key = List<Name>()
  while key.is_empty() and input.eat(",") {
    if input.eat("primary") {
      key = key_columns(edit input)
    } else {
      columns.push(column_definition(edit input))
    }
  }

  input.demand(")")
  TableDefinition { name, columns, key }
}

// Reads what follows the word `primary`.
fn key_columns(edit input: Tokens) -> List<Name> {
  input.demand("key")
  parenthesized_list(edit input, (edit rest) => rest.name())
}

fn column_definition(edit input: Tokens) -> ColumnDefinition {
  name = input.name()
  for kind in Kind.all {
    if input.eat(kind.name) { return ColumnDefinition { name, kind } }
  }

  fail input.expected("`int`, `text` or `bool`")
}

fn table_revision(edit input: Tokens) -> TableRevision {
  if input.eat("add") {
    input.demand("column")
    column = column_definition(edit input)
    input.demand("default")
    return :add_column(column, literal(edit input))
  }

  if input.eat("set") {
    input.demand("primary")
    return :set_key(key_columns(edit input))
  }

  if input.eat("rename") {
    if input.eat("to") { return :rename_table(input.name()) }
    if not input.eat("column") { fail input.expected("`column` or `to`") }
    column = input.name()
    input.demand("to")
    return :rename_column(column, input.name())
  }

  if not input.eat("drop") { fail input.expected("`add`, `drop`, `rename` or `set`") }
  input.demand("column")
  :drop_column(input.name())
}

fn rule_definition(edit input: Tokens, start: Size) -> RuleDefinition {
  name = input.name()
  input.demand("as")
  at = input.here()
  input.demand("select")
  query = select(edit input, at)
  RuleDefinition { at: start, name, select: query, text: "{input.text_since(start)};" }
}

fn insert(edit input: Tokens) -> Write {
  input.demand("into")
  name = input.name()
  at = input.here()
  if input.eat("select") { return :insert_selected(name, select(edit input, at)) }
  if not input.eat("values") { fail input.expected("`values` or `select`") }
  :insert(name, input.list(new_row))
}

fn new_row(edit input: Tokens) -> NewRow {
  NewRow { at: input.here(), values: parenthesized_list(edit input, literal) }
}

fn literal(edit input: Tokens) -> Value {
  input.eat_literal() else fail input.expected("a number, a text in single quotes, true or false")
}

fn update(edit input: Tokens) -> Write {
  target = source(edit input)
  input.demand("set")
  var assignments = List<Assignment>()
  while assignments.is_empty() or input.eat(",") {
    column = input.name()
    input.demand("=")
    assignments.push(Assignment { column, value: term(edit input) })
  }

  :update(target, assignments, where_clause(edit input))
}

fn delete(edit input: Tokens) -> Write {
  input.demand("from")
  :delete(source(edit input), where_clause(edit input))
}

fn where_clause(edit input: Tokens) -> Term? {
  if input.eat("where") { term(edit input) } else { none }
}

fn source(edit input: Tokens) -> Source {
  name = input.name()
  Source {
    table: name,
    alias: if input.eat("as") { input.name() } else { input.eat_name() else name },
  }
}

// Reads what follows the word `select`, which is at `at`.
fn select(edit input: Tokens, at: Size) -> Select {
  output = select_output(edit input)
  var sources = List<Source>(), condition: Term? = none
  if input.eat("from") {
    while sources.is_empty() or input.eat(",") {
      sources.push(source(edit input))
      while input.eat("join") {
        sources.push(source(edit input))
        input.demand("on")
        condition = conjoin(condition, term(edit input))
      }
    }
  }

  if where_clause(edit input) is some(clause) { condition = conjoin(condition, clause) }
  Select { at, output, sources, condition }
}

fn conjoin(take earlier: Term?, take next: Term) -> Term {
  if earlier is some(first) { node(next.at, :binary(:both, first, next)) } else { next }
}

fn select_output(edit input: Tokens) -> Output {
  if input.eat("*") { return :everything }
  if eat_call(edit input, "count") {
    input.demand("*")
    input.demand(")")
    return :count
  }

  if eat_call(edit input, "sum") {
    amount = term(edit input)
    input.demand(")")
    return :sum(amount)
  }

  var terms = List<Term>()
  while terms.is_empty() or input.eat(",") { terms.push(term(edit input)) }
  :terms(terms)
}

// A column may be called `count` or `sum`, so only a parenthesis makes either a call.
fn eat_call(edit input: Tokens, function: Str) -> Bool {
  var ahead = input
  if not (ahead.eat(function) and ahead.eat("(")) { return false }
  input = ahead
  true
}

// Reads a term whose operators all bind more tightly than `precedence`.
fn term(edit input: Tokens, precedence: Int = 0) -> Term {
  max_depth deepest_term

  var left = operand(edit input)
  loop {
    at = input.here()
    operator = eat_operator(edit input, precedence) else return left
    left = node(at, :binary(operator, left, term(edit input, operator.precedence)))
  }
}

fn eat_operator(edit input: Tokens, precedence: Int) -> Operator? {
  for operator in Operator.all {
    if operator.precedence <= precedence { continue }
    if input.eat(operator.symbol) or (operator == :unequal and input.eat("!=")) { return operator }
  }

  none
}

fn operand(edit input: Tokens) -> Term {
  at = input.here()
  if input.eat_literal() is some(value) { return node(at, :literal(value)) }
  if input.eat("not") { return node(at, :negation(term(edit input, not_precedence))) }
  if input.eat("-") {
    negated = term(edit input, Operator.minus.precedence)
    return node(at, :binary(:minus, node(at, :literal(:int(0))), negated))
  }

  if input.eat("exists") {
    input.demand("(")
    input.demand("select")
    inner = select(edit input, at)
    input.demand(")")
    return node(at, :exists(Box.of(inner)))
  }

  if input.eat("(") {
    inner = if input.eat("select") {
      node(at, :total(Box.of(select(edit input, at))))
    } else {
      term(edit input)
    }

    input.demand(")")
    return inner
  }

  first = input.name()
  node(at, if input.eat(".") { :column(first, input.name()) } else { :column(none, first) })
}

fn node(at: Size, take form: Form) -> Term {
  depth = 1 + match form {
    :literal(_) | :column(_, _) => 0
    :binary(_, left, right) => max(left.depth, right.depth)
    :negation(inner) => inner.depth
    :exists(inner) | :total(inner) => select_depth(inner)
  }

  if depth > deepest_term { fail too_deep(at) }
  Term { at, depth, form }
}

fn select_depth(inner: Select) -> Int {
  output_depth = match inner.output {
    :everything | :count => 0
    :sum(amount) => amount.depth
    :terms(terms) => terms.map(listed => listed.depth).max() else 0
  }

  inner.sources.size + max(output_depth, inner.condition?.depth else 0)
}
