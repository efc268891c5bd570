// Gathers the records that show a violation, while the state that has it is still there.
import ./queries { Query, Source }
import ./search { Match, Search }
import ./values { Value }

// A join can have far more matches than fit in memory, so a rejection stops looking at this many.
pub const most_matches = 1_000_000

pub type Matches = List<Match> where it.size <= most_matches

// The matches of a rule or of one of its subqueries: how many there are, and the first few.
pub data Evidence { sources: List<Source>, count: Size, witnesses: List<Witness> }

pub fn Evidence.may_have_more(self) -> Bool { @count == most_matches }

// One match, and what was found for it by each subquery that `and` and `or` don't pass over.
pub data Witness { rows: Match, findings: List<Finding> }

pub data Finding { query: Frozen<Query>, value: Value, evidence: Evidence }

// Keeps at most `shown` matches of each query.
pub fn gather(edit finder: Search, query: Query, matches: Matches, shown: Size) -> Evidence {
  var witnesses = List<Witness>()
  for rows in matches.first_items(shown) {
    finder.fill_match(query, rows)
    reached = finder.subqueries_reached(query.condition) + finder.subqueries_reached(query.amount)
    findings = reached.map(inner => finding(edit finder, inner, shown))
    witnesses.push(Witness { rows, findings })
  }

  Evidence { sources: query.sources, count: matches.size, witnesses }
}

fn finding(edit finder: Search, query: Frozen<Query>, shown: Size) -> Finding {
  value = finder.value(:subquery(query))
  matches = finder.matches(query, most_matches)
  Finding { query, value, evidence: gather(edit finder, query, matches, shown) }
}
