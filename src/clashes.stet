// An inspection may put the rows from before the batch in tables. But a migration can delete
// or update rows so as to give their table a new key, and then the old rows don't fit under that
// key. They can even be equal, if the old key's columns have been dropped. So while it's inspected,
// such a table gets one more column in its key, which tells the old rows apart and which no rule
// can name.
import ./alterations { Alteration }
import ./batches { Change, Changes, DuplicateKey }
import ./inspection { Verdict, inspect }
import ./rules { Rule }
import ./search { prepare_expr }
import ./tables { Column, Table }

// Like `inspect`, but rows from before the batch may share a key.
pub fn inspect_any(rules: [Rule], edit tables: List<Table>, changes: Changes) -> List<Verdict> {
  claim result.size == rules.size

  clashing = changes.keys().filter(at => has_clash(tables[at], changes[at]))
  if clashing.is_empty() { return inspect(rules, edit tables, changes) }

  var numbered = copy changes, originals = Map<Size, Table>()
  for at in clashing {
    numbered[at] = numbered_changes(changes[at])
    table = numbered_table(tables[at])
    originals.put(at, replace(edit tables[at], table))
  }

  var recompiled = copy rules
  for edit rule in recompiled {
    rule.follow(tables, :reshaped) catch _ { panic("a column with no name changes no meaning") }
  }

  var verdicts = inspect(recompiled, edit tables, numbered)
  for at, table in take originals { tables[at] = table }
  for at, edit verdict in verdicts {
    if verdict.violations.is_empty() { continue }

    drop_numbers(edit verdict, rules[at])

    // A rejection runs the rule's subqueries again, and their indexes went with the numbered
    // tables.
    prepare_expr(edit tables, rules[at].query.condition)
  }

  verdicts
}

// Returns whether two of the rows that the table had before the changes share a key.
fn has_clash(table: Table, changes: [Change]) -> Bool {
  written = Set.of(changes.filter_map(change => table.key_of(try change.after)))
  old_keys = changes.filter_map(change => table.key_of(try change.before))
  Set.of(old_keys).size < old_keys.size
    or old_keys.any(key => table.rows.has(key) and not written.has(key))
}

fn numbering(number: Int) -> Alteration {
  :add_column(Column { name: "", kind: :int }, :int(number))
}

// The rows that are there now all get 0.
fn numbered_table(table: Table) -> Table {
  longer_key = Alteration.set_key(table.schema.key + [table.schema.columns.size])
  longer_key.table(numbering(0).table(table)) catch DuplicateKey(_) {
    panic("a key that has more columns is still unique")
  }
}

fn numbered_changes(changes: [Change]) -> List<Change> {
  List.filled_by(changes.size, at => Change {
    before: changes[at].before.map(row => numbering(at + 1).row(row)),
    after: changes[at].after.map(row => numbering(0).row(row)),
  })
}

fn drop_numbers(edit verdict: Verdict, rule: Rule) {
  verdict.violations = verdict.violations.map(rows => List.filled_by(rows.size, at => {
    Frozen.of(copy rows[at][..rule.query.sources[at].schema.columns.size])
  }))
}
