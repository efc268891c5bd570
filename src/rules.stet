// A rule is a query that must have no matches.
import ./checks { Check, cover }
import ./evidence { Evidence, Matches }
import ./queries { Query }
import ./resolver { Scope }
import ./search { Search, prepare }
import ./syntax { RuleDefinition }
import ./tables { Table }

// `text` is the statement that created it.
pub type Rule {
  pub readonly name: Text,
  pub readonly text: Text,
  pub readonly query: Frozen<Query>,
  pub readonly checks: List<Check>,
}
  // `cover` is only about a query of this kind.
  claim @query.aggregate is :exists and @query.first_slot == 0
  claim cover(@checks, @query)

pub data Breach { rule: Text, evidence: Evidence }

pub fn compile(tables: [Table], definition: RuleDefinition) -> Rule {
  query = Frozen.of(Scope(tables).row_query(definition.select))
  Rule { name: definition.name.text, text: definition.text, query, checks: checks.of_rule(query) }
}

// Runs the rule on all of the records.
pub fn Rule.all_violations(self, edit tables: List<Table>) -> Matches {
  prepare(edit tables, @query.plan)
  var finder = Search(tables)
  finder.matches(@query, evidence.most_matches)
}

// The tables have to be as they were when the violations were found.
pub fn Rule.breach(self, tables: [Table], violations: Matches, shown: Size) -> Breach {
  var finder = Search(tables)
  Breach { rule: @name, evidence: evidence.gather(edit finder, @query, violations, shown) }
}
