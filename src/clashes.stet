// A migration can delete or update rows so as to give their table a new key. Its old rows may then
// *clash*: they can share that key, or even be equal, if the old key's columns have been dropped.
//
// sides.stet holds old rows apart from the rest, but a check still has to tell them from each
// other, and from a row that has stayed. It looks up what each has become, and it takes rows with
// one key for the same row where routes merge. So each gets a number, in a key column that no rule
// can name.
import ./batches { Change, Changes }
import ./inspection { Verdict, inspect }
import ./rules { Rule }
import ./search { prepare_expr }
import ./tables { Column, Row, Table, comes_before }

// Like `inspect`, but rows from before the batch may share a key.
pub fn inspect_despite_clashes(
  rules: [Rule],
  edit tables: List<Table>,
  changes: Changes,
) -> List<Verdict> {
  claim result.size == rules.size

  clashing = changes.keys().filter(at => has_clash(tables[at], changes[at]))
  if clashing.is_empty() { return inspect(rules, edit tables, changes) }

  // Only the rules that the batch triggers are run, so only the tables that they read need numbers.
  var planned = copy rules, numbered = copy changes, originals = Map<Size, Table>()
  triggered = List.filled_by(rules.size, at => at).filter(at => rules[at].is_triggered_by(changes))
  for table in clashing {
    if triggered.any(at => rules[at].reads(table)) {
      numbered[table] = numbered_changes(changes[table])
      stand_in = numbered_table(tables[table])
      originals.put(table, replace(edit tables[table], stand_in))
    } else {
      numbered.swap_remove(table)
    }
  }

  // A rule that reads one is compiled again, since its plans and its merges go by the table's key.
  for at in triggered {
    planned[at].follow(tables, :reshaped) catch _ { panic("no rule can name the number") }
  }

  var verdicts = inspect(planned, edit tables, numbered)
  for at, table in take originals { tables[at] = table }
  for at, edit verdict in verdicts {
    if verdict.violations.is_empty() { continue }

    drop_numbers(edit verdict, rules[at])

    // A rejection runs the rule's subqueries again, and their indexes went with the numbered
    // tables.
    prepare_expr(edit tables, rules[at].query.condition)
  }

  verdicts
}

// Returns whether two of the rows that the table had before the changes share a key.
fn has_clash(table: Table, changes: [Change]) -> Bool {
  written = Set.of(changes.filter_map(change => table.key_of(try change.after)))
  old_keys = changes.filter_map(change => table.key_of(try change.before))
  Set.of(old_keys).size < old_keys.size
    or old_keys.any(key => table.rows.has(key) and not written.has(key))
}

fn with_number(row: Row, number: Int) -> Row { Frozen.of(row.value + [:int(number)]) }

// A merge reads the whole key of any row, so the rows that are there now need a number too, and all
// get 0. They're sorted, as after any change of key. An `exists` stops at its first match, so
// another order would change the counts that `--trace` prints.
fn numbered_table(table: Table) -> Table {
  var schema = table.schema.value, rows = table.rows.values()
  schema.key.push(schema.columns.size)
  schema.columns.push(Column { name: "", kind: :int })
  rows.sort_with((first, second) => comes_before(first, second))

  var numbered = Table(schema)
  for row in rows {
    if not numbered.insert(with_number(row, 0)) { panic("a longer key is still unique") }
  }

  numbered
}

fn numbered_changes(changes: [Change]) -> List<Change> {
  List.filled_by(changes.size, at => Change {
    before: changes[at].before.map(row => with_number(row, at + 1)),
    after: changes[at].after.map(row => with_number(row, 0)),
  })
}

fn drop_numbers(edit verdict: Verdict, rule: Rule) {
  verdict.violations = verdict.violations.map(rows => List.filled_by(rows.size, at => {
    Frozen.of(copy rows[at][..rule.query.sources[at].schema.columns.size])
  }))
}
