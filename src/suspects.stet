// Tests the rows that a rule's checks find, in the state after the batch.
import ./batches { Side }
import ./evidence { Matches, most_matches }
import ./memos { Memo }
import ./queries { Query }
import ./search { Match, Search, sort_matches }
import ./shortcuts { Gate }
import ./tables { Row }

// For each of a rule's slots, what the changed rows from before the batch have become. It's none
// for one that needn't be followed.
pub type Successors = List<Map<Row, Row?>>

pub type Examiner {
  rule: read Query,
  successors: Successors,
  pub readonly finder: Search,
  tested: Memo<Match, ()>,
  pub readonly suspects: Int = 0,
  found: Set<Match> = Set(),
}

pub fn Examiner.new(rule: Query, take successors: Successors, take finder: Search) -> Examiner {
  tested = Memo<Match, ()>(finder.memo_limit)
  Examiner { rule, successors, finder, tested }
}

// Fills one of the rule's slots with what has become of the row that a check has there.
fn Examiner.carry_over(edit self, joined: Search, side: Side, slot: Size) -> Bool {
  row = joined.row(slot)
  if side == :before and @successors[slot].get(row) is some(successor) {
    @finder.fill(slot, successor else return false)
  } else {
    @finder.fill(slot, row)
  }

  true
}

// Returns false if the rows that a check has so far can be in no violation that it has to find.
pub fn Examiner.admits(edit self, joined: Search, side: Side, gate: Gate) -> Bool {
  gate.slots.all(slot => @carry_over(joined, side, slot)) and @finder.passes(gate.tests)
}

// A suspect is a violation if the rule's whole condition holds of it. Returns false once there are
// as many as a rejection counts.
pub fn Examiner.examine(edit self, joined: Search, side: Side) -> Bool {
  if not @rule.sources.all(source => @carry_over(joined, side, source.slot)) { return true }
  if not @tested.put(@finder.current(@rule), ()) { return true }

  @suspects += 1
  if @finder.value(@rule.condition).is_true() { @found.add(@finder.current(@rule)) }
  @found.size < most_matches
}

pub fn Examiner.violations(self) -> Matches {
  var violations = @found.keys()
  sort_matches(edit violations)
  violations
}
