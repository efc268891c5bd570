// A rule is a query that must have no matches.
import ./batches { Changes }
import ./checks { Check, cover }
import ./evidence { Evidence, Matches }
import ./queries { Query }
import ./renames
import ./resolver { Referent, Scope }
import ./search { Search, prepare }
import ./syntax { RuleDefinition }
import ./tables { Table }
import ./tokens { Mistake }

// `text` is the statement that created it, with the names that its tables and columns have now.
pub type Rule {
  pub readonly name: Text,
  pub readonly text: Text,
  pub readonly query: Frozen<Query>,
  pub readonly checks: List<Check>,
  referents: List<Referent>,  // This is what each of its names refers to.
  definition: Frozen<RuleDefinition>,
}
  // `cover` is only about a query of this kind.
  claim @query.aggregate is :exists and @query.first_slot == 0
  claim cover(@checks, @query)
  claim @name == @definition.name.text and @text == @definition.text

pub data Breach { rule: Text, evidence: Evidence }

pub fn compile(tables: [Table], definition: RuleDefinition) -> Rule {
  scope = Scope(tables)
  query = Frozen.of(scope.row_query(definition.select))
  Rule {
    name: definition.name.text,
    text: definition.text,
    query,
    checks: checks.of_rule(query),
    referents: scope.referents(definition.select),
    definition: Frozen.of(copy definition),
  }
}

// It has the same text, and each name in that refers to the same mention of a table.
pub spec fn Rule.keeps_meaning_of(self, earlier: Rule) -> Bool {
  @name == earlier.name
    and @text == earlier.text
    and @referents.map(found => found.source.slot)
      == earlier.referents.map(found => found.source.slot)
}

// Each of its names, however that's now spelled, refers to the same mention of the same table, and
// to the same column.
pub spec fn Rule.is_rewording_of(self, earlier: Rule) -> Bool {
  @name == earlier.name
    and @referents.size == earlier.referents.size
    and every at, now in @referents {
      was = earlier.referents[at]
      now.source.slot == was.source.slot
        and now.source.table == was.source.table
        and now.column?.position == was.column?.position
    }
}

// What a revision has done to the tables. With `renamed` only names are new, and with `reshaped`
// the names that are left are as they were, but tables and columns may have moved.
pub type Effect = renamed | reshaped

// The rule couldn't follow a revision, since one of its names would be unknown or ambiguous, or
// would mean another column.
pub data LostMeaning { rule: Text }

// It means what the earlier rule did, in tables that have been revised in this way.
pub spec fn Rule.follows(self, earlier: Rule, effect: Effect) -> Bool {
  if effect == :renamed { @is_rewording_of(earlier) } else { @keeps_meaning_of(earlier) }
}

// Looking its names up in these tables finds what it was compiled with.
pub spec fn Rule.is_resolved_in(self, tables: [Table]) -> Bool {
  referents_of(@definition, tables) == @referents
}

fn referents_of(definition: RuleDefinition, tables: [Table]) -> List<Referent>? {
  Scope(tables).referents(definition.select) catch Mistake(_) { return none }
}

// Compiles the rule again if its tables have been revised, with any new names in its text.
pub fn Rule.follow(edit self, tables: [Table], effect: Effect) {
  claim @follows(old self, effect)
  claim if succeeds { @is_resolved_in(tables) } else { identical(self, old self) }

  if referents_of(@definition, tables) == @referents { return }

  definition = match effect {
    :renamed => Frozen.of(renames.reworded(@definition, @referents, tables))
    :reshaped => @definition
  }

  followed = compile(tables, definition) catch Mistake(_) { fail LostMeaning { rule: @name } }
  if followed.name != @name or followed.anchors(effect) != @anchors(effect) {
    fail LostMeaning { rule: @name }
  }

  self = followed
}

// Returns what has to stay the same about each name. That's always the mention of a table that it
// refers to, and if names have changed, the positions of that table and of its column too.
fn Rule.anchors(self, effect: Effect) -> List<(Size, Size?, Size?)> {
  @referents.map(referent => match effect {
    :renamed => (referent.source.slot, some(referent.source.table), referent.column?.position)
    :reshaped => (referent.source.slot, none, none)
  })
}

pub fn Rule.reads(self, table: Size) -> Bool {
  @referents.any(referent => referent.source.table == table)
}

pub fn Rule.is_triggered_by(self, changes: Changes) -> Bool {
  @checks.any(check => not check.starts(changes).is_empty())
}

// Runs the rule on all of the records.
pub fn Rule.all_violations(self, edit tables: List<Table>) -> Matches {
  prepare(edit tables, @query.plan)
  var finder = Search(tables)
  finder.matches(@query, evidence.most_matches)
}

// The tables have to be as they were when the violations were found.
pub fn Rule.breach(self, tables: [Table], violations: Matches, shown: Size) -> Breach {
  var finder = Search(tables)
  Breach { rule: @name, evidence: evidence.gather(edit finder, @query, violations, shown) }
}
