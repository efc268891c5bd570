// Describes tables, and the checks that a rule was compiled to.
import ./checks { Check }
import ./queries { Expr, Plan, Query, always }
import ./rules { Rule }
import ./simplify { is_plainly_false }
import ./tables { Schema }
import ./tidying { tidied }
import ./triggers { Trigger, Watch }

// Returns the statement that creates the table.
pub fn definition(schema: Schema) -> Text {
  key = schema.key.map(position => schema.columns[position].name).join(", ")
  "create table {schema.name} ({schema.columns_text()}, primary key ({key}));"
}

pub fn checks(rule: Rule) -> List<Text> {
  lines = rule.checks.flat_map(check_lines)
  if lines.is_empty() { return ["no change can break this rule"] }

  lines + ["then test each suspect"] + subquery_lines(rule.query)
}

// A check that no row can fire has none.
fn check_lines(check: Check) -> List<Text> {
  filter = tidied(check.trigger.filter)
  if is_plainly_false(filter) { return [] }

  trigger_lines(check.trigger, filter) + plan_lines(check.plan)
}

fn trigger_lines(trigger: Trigger, filter: Expr) -> List<Text> {
  (event, age) = if trigger.side == :after { ("an insert", "new") } else { ("a delete", "old") }
  var moves = List<Text>()
  for watch in trigger.watches { moves.push_unique(watch_text(watch)) }

  var lines: List<Text> = ["on {trigger.source}: {event}"]
  if not moves.is_empty() { lines[0] += ", or an update that {moves.join(" or ")}" }
  if filter != always { lines.push("  only if the {age} row has {filter}") }
  lines
}

fn watch_text(watch: Watch) -> Text {
  subject = if watch.expr is :cell(cell) { cell.name } else { "({watch.expr})" }
  match watch.trend {
    :rises => if is_condition(watch.expr) { "makes {subject} true" } else { "raises {subject}" }
    :falls => if is_condition(watch.expr) { "makes {subject} false" } else { "lowers {subject}" }
    :changes => "changes {subject}"
  }
}

fn is_condition(expr: Expr) -> Bool {
  match expr {
    :constant(value) => value is :bool(_)
    :cell(cell) => cell.kind == :bool
    :binary(operator, _, _) => operator is not :plus | :minus
    :negation(_) => true
    :subquery(query) => query.aggregate == :exists
  }
}

fn plan_lines(plan: Plan) -> List<Text> { plan.steps.map(step => "  {step}") }

fn subquery_lines(query: Query) -> List<Text> {
  query.subqueries()
    .flat_map(inner => plan_lines(inner.plan) + subquery_lines(inner).map(line => "  {line}"))
}
