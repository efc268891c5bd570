// A rule is a query that must have no matches.
import ./checks { Check, cover }
import ./evidence { Evidence, Matches }
import ./parser
import ./queries { Query }
import ./renames
import ./resolver { Referent, Scope }
import ./search { Search, prepare }
import ./syntax { RuleDefinition }
import ./tables { Table }
import ./tokens { Mistake }

// `text` is the statement that created it, with the names that its tables and columns have now.
pub type Rule {
  pub readonly name: Text,
  pub readonly text: Text,
  pub readonly query: Frozen<Query>,
  pub readonly checks: List<Check>,
  referents: List<Referent>,  // This is what each of its names refers to.
  definition: Frozen<RuleDefinition>,
}
  // `cover` is only about a query of this kind.
  claim @query.aggregate is :exists and @query.first_slot == 0
  claim cover(@checks, @query)
  claim @name == @definition.name.text and @text == @definition.text

pub data Breach { rule: Text, evidence: Evidence }

pub fn compile(tables: [Table], definition: RuleDefinition) -> Rule {
  scope = Scope(tables)
  query = Frozen.of(scope.row_query(definition.select))
  Rule {
    name: definition.name.text,
    text: definition.text,
    query,
    checks: checks.of_rule(query),
    referents: scope.referents(definition.select),
    definition: Frozen.of(copy definition),
  }
}

// It has the same text, and each name in that refers to the same mention of a table.
pub spec fn Rule.keeps_meaning_of(self, earlier: Rule) -> Bool {
  @name == earlier.name
    and @text == earlier.text
    and @referents.map(found => found.source.slot)
      == earlier.referents.map(found => found.source.slot)
}

// Each of its names, however that's now spelled, refers to the same mention of the same table, and
// to the same column.
pub spec fn Rule.is_rewording_of(self, earlier: Rule) -> Bool {
  @name == earlier.name
    and @referents.size == earlier.referents.size
    and every at, now in @referents {
      was = earlier.referents[at]
      now.source.slot == was.source.slot
        and now.source.table == was.source.table
        and now.column?.position == was.column?.position
    }
}

fn Rule.places(self) -> List<(Size, Size, Size?)> {
  @referents.map(
    referent => (referent.source.slot, referent.source.table, referent.column?.position)
  )
}

// Looking its names up in these tables finds what it was compiled with.
pub spec fn Rule.is_resolved_in(self, tables: [Table]) -> Bool {
  referents_of(@definition, tables) == @referents
}

fn referents_of(definition: RuleDefinition, tables: [Table]) -> List<Referent>? {
  Scope(tables).referents(definition.select) catch Mistake(_) { return none }
}

// Compiles the rule again if its tables have changed or moved. Returns false, and changes nothing,
// if one of its names would be unknown or ambiguous, or would mean another column.
pub fn Rule.follow(edit self, tables: [Table]) -> Bool {
  claim @keeps_meaning_of(old self)
  claim if result { @is_resolved_in(tables) } else { identical(self, old self) }

  referents = referents_of(@definition, tables) else return false
  if referents == @referents { return true }
  if referents.map(found => found.source.slot) != @referents.map(found => found.source.slot) {
    return false
  }

  self = compile(tables, @definition) catch Mistake(_) { return false }
  true
}

// Like `follow`, for tables that have only been given new names. The rule's text gets those too.
pub fn Rule.follow_rename(edit self, tables: [Table]) -> Bool {
  claim @is_rewording_of(old self)
  claim if result { @is_resolved_in(tables) } else { identical(self, old self) }

  if referents_of(@definition, tables) == @referents { return true }

  definition = parser.rule(renames.reworded(@definition, @referents, tables))
    else panic("one name can stand wherever another does")
  reworded = compile(tables, definition) catch Mistake(_) { return false }
  if reworded.name != @name or reworded.places() != @places() { return false }

  self = reworded
  true
}

// Runs the rule on all of the records.
pub fn Rule.all_violations(self, edit tables: List<Table>) -> Matches {
  prepare(edit tables, @query.plan)
  var finder = Search(tables)
  finder.matches(@query, evidence.most_matches)
}

// The tables have to be as they were when the violations were found.
pub fn Rule.breach(self, tables: [Table], violations: Matches, shown: Size) -> Breach {
  var finder = Search(tables)
  Breach { rule: @name, evidence: evidence.gather(edit finder, @query, violations, shown) }
}
