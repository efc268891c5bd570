// A rule is a query that must have no matches.
import ./checks { Check, cover }
import ./evidence { Evidence, Matches }
import ./queries { Query, Source }
import ./resolver { Scope }
import ./search { Search, prepare }
import ./syntax { RuleDefinition }
import ./tables { Table }
import ./tokens { Mistake }

// `text` is the statement that created it.
pub type Rule {
  pub readonly name: Text,
  pub readonly text: Text,
  pub readonly query: Frozen<Query>,
  pub readonly checks: List<Check>,
  referents: List<Source>,  // This is what each of its names refers to.
  definition: Frozen<RuleDefinition>,
}
  // `cover` is only about a query of this kind.
  claim @query.aggregate is :exists and @query.first_slot == 0
  claim cover(@checks, @query)
  claim @name == @definition.name.text and @text == @definition.text

pub data Breach { rule: Text, evidence: Evidence }

pub fn compile(tables: [Table], definition: RuleDefinition) -> Rule {
  scope = Scope(tables)
  query = Frozen.of(scope.row_query(definition.select))
  Rule {
    name: definition.name.text,
    text: definition.text,
    query,
    checks: checks.of_rule(query),
    referents: scope.referents(definition.select),
    definition: Frozen.of(copy definition),
  }
}

// It has the same text, and each name in that refers to the same mention of a table.
pub spec fn Rule.keeps_meaning_of(self, earlier: Rule) -> Bool {
  @name == earlier.name
    and @text == earlier.text
    and @referents.map(source => source.slot) == earlier.referents.map(source => source.slot)
}

// Looking its names up in these tables finds what it was compiled with.
pub spec fn Rule.is_resolved_in(self, tables: [Table]) -> Bool {
  referents_of(@definition, tables) == @referents
}

fn referents_of(definition: RuleDefinition, tables: [Table]) -> List<Source>? {
  Scope(tables).referents(definition.select) catch Mistake(_) { return none }
}

// Compiles the rule again if its tables have changed or moved. Returns false, and changes nothing,
// if one of its names would be unknown or ambiguous, or would mean another column.
pub fn Rule.follow(edit self, tables: [Table]) -> Bool {
  claim @keeps_meaning_of(old self)
  claim if result { @is_resolved_in(tables) } else { identical(self, old self) }

  referents = referents_of(@definition, tables) else return false
  if referents == @referents { return true }
  if referents.map(source => source.slot) != @referents.map(source => source.slot) { return false }

  self = compile(tables, @definition) catch Mistake(_) { return false }
  true
}

// Runs the rule on all of the records.
pub fn Rule.all_violations(self, edit tables: List<Table>) -> Matches {
  prepare(edit tables, @query.plan)
  var finder = Search(tables)
  finder.matches(@query, evidence.most_matches)
}

// The tables have to be as they were when the violations were found.
pub fn Rule.breach(self, tables: [Table], violations: Matches, shown: Size) -> Breach {
  var finder = Search(tables)
  Breach { rule: @name, evidence: evidence.gather(edit finder, @query, violations, shown) }
}
