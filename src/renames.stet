// Rewrites the text of a rule, so that it calls tables and columns by their new names.
import ./resolver { Referent }
import ./syntax { RuleDefinition }
import ./tables { Table }
import ./tokens { Name }

// The tables have to be those that the referents were found in, apart from their names.
pub fn reworded(definition: RuleDefinition, referents: [Referent], tables: [Table]) -> Text {
  names = referents.flat_map(referent => current_names(referent, tables))
  var text = "", copied = 0
  for (written, current) in names.sorted_by(pair => pair.0.at) {
    if written.text == current { continue }

    start = written.at - definition.at
    text += definition.text[copied..start] + current
    copied = start + written.text.size
  }

  text + definition.text[copied..]
}

// Pairs each name as it's written with what its table or column is called now.
fn current_names(referent: Referent, tables: [Table]) -> List<(Name, Text)> {
  schema = tables[referent.source.table].schema
  var names = List<(Name, Text)>()
  if referent.table is some(name) { names.push((name, schema.name)) }
  if referent.column is some((name, position)) { names.push((name, schema.columns[position].name)) }
  names
}
