// Rewrites the text of a rule, so that it calls tables and columns by their new names.
import ./parser
import ./resolver { Referent }
import ./syntax { RuleDefinition }
import ./tables { Table }

data Replacement { at: Size, old_name: Text, new_name: Text }

// The tables have to be those that the referents were found in, apart from their names.
pub fn reworded(
  definition: RuleDefinition,
  referents: [Referent],
  tables: [Table],
) -> RuleDefinition {
  all = referents.flat_map(referent => replacements(referent, tables))
  var text = "", copied = 0
  for replacement in all.sorted_by(found => found.at) {
    start = replacement.at - definition.at
    text += definition.text[copied..start] + replacement.new_name
    copied = start + replacement.old_name.size
  }

  parser.rule(text + definition.text[copied..])
    else panic("one name can stand wherever another does")
}

// A name that hasn't changed isn't replaced, so it keeps the case that it was written in.
fn replacements(referent: Referent, tables: [Table]) -> List<Replacement> {
  was = referent.source.schema
  now = tables[referent.source.table].schema
  var names = List<Replacement>()
  if referent.table_at is some(at) {
    names.push(Replacement { at, old_name: was.name, new_name: now.name })
  }

  if referent.column is some(column) {
    names.push(Replacement {
      at: column.at,
      old_name: was.columns[column.position].name,
      new_name: now.columns[column.position].name,
    })
  }

  names.filter(name => name.old_name != name.new_name)
}
