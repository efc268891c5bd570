// A check's join goes through the tables of subqueries, but only the rule's own rows are wanted
// from it. So many routes through the join can end at the same suspects, and one of them is enough.
import ./checks { Check }
import ./memos { Memo }
import ./queries { Cell, Plan, Query, Source, Step }
import ./search { Search }
import ./shortcuts { Shortcut, Sieve }
import ./suspects { Examiner }
import ./tables { Row, project }
import ./values { Value }

data Place { slot: Size, position: Int }

// For each step of a plan, the places that decide which suspects a route can go on to find from
// there. It's none where that needn't be asked, since no two routes have just come to agree.
pub type Merges = List<List<Place>?>

// The plan begins with a row of `start`, and fills the rest of the rule's slots, among others.
pub fn merges(rule: Query, start: Source, plan: Plan) -> Merges {
  steps = [Step { source: start, lookups: [], tests: plan.tests }] + plan.steps
  List.filled_by(plan.steps.size, at => {
    if may_merge(rule, steps[at]) { deciding(rule, steps[..=at], steps[at + 1..]) } else { none }
  })
}

// Routes can come to agree at a step that finds or uses up a subquery's row. A column that's only
// copied into the lookup of one of the rule's rows lives on in that row.
fn may_merge(rule: Query, step: Step) -> Bool {
  used = step.tests + step.keys().filter(expr => expr is not :cell(_))
  step.source.slot >= rule.end_slot()
    or used.any(expr => expr.cells().any(cell => cell.slot >= rule.end_slot()))
}

// Returns the keys of the rule's rows that have been found, and what's yet to be read of the
// others.
fn deciding(rule: Query, done: [Step], left: [Step]) -> List<Place> {
  unread: List<Cell> =
    left.flat_map(step => (step.keys() + step.tests).flat_map(expr => expr.cells()))
  done.flat_map(step => {
    slot = step.source.slot
    if slot < rule.end_slot() {
      step.source.schema.key.map(position => Place { slot, position })
    } else {
      unread.filter(cell => cell.slot == slot).map(cell => Place { slot, position: cell.position })
    }
  })
}

// It remembers the routes that it has taken and the rows that it has sifted, so it's only good
// while the tables stay as they are.
pub type Walk {
  check: read Check,
  // A shortcut may run a subquery that no suspect needs, so none is taken until the finder has read
  // this many rows.
  plain_reads: Int,
  taken: List<Memo<List<Value>, ()>>,
  // For each step, by a lookup's position and its key, the rows that passed the sieve.
  sifted: List<Memo<(Int, List<Value>), Frozen<List<Row>>>>,
}

pub fn Walk.new(check: Check, memo_limit: Int, plain_reads: Int) -> Walk {
  Walk {
    check,
    plain_reads,
    taken: check.plan.steps.map(_ => Memo(memo_limit)),
    sifted: check.plan.steps.map(_ => Memo(memo_limit)),
  }
}

// Passes the examiner the suspects that a row leads to, and returns false if it has had enough.
// This leaves any route that can only repeat an earlier one's suspects, or that a shortcut rules
// out. The finder's tables have to be on the trigger's side of the batch.
pub fn Walk.visit(edit self, edit finder: Search, start: Row, edit examiner: Examiner) -> Bool {
  check = @check
  finder.fill(check.trigger.source.slot, start)
  not finder.passes(check.plan.tests) or @visit_from(edit finder, 0, edit examiner)
}

fn Walk.visit_from(edit self, edit finder: Search, at: Int, edit examiner: Examiner) -> Bool {
  check = @check
  side = check.trigger.side
  step = check.plan.steps.get(at) else return examiner.examine(finder, side)

  if check.merges[at] is some(places) {
    values = places.map(place => copy finder.row(place.slot)[place.position])
    if not @taken[at].put(values, ()) { return true }
  }

  shortcut: read Shortcut? = if finder.rows_read < @plain_reads {
    none
  } else {
    check.shortcuts[at]
  }

  if shortcut is some(quick) and not examiner.admits(finder, side, quick.gate) { return true }

  records = finder.records
  keys = step.lookups.map(lookup => lookup.key.map(expr => finder.value(expr)))
  for way, key in keys {
    is_finished = if shortcut is some(quick) {
      @sift(edit finder, at, quick.sieve, (way, key), edit examiner)
        .all(row => @visit_row(edit finder, at, keys[..way], row, edit examiner))
    } else {
      records.visit(step.source.table, step.lookups[way].columns, key, row => {
        @visit_row(edit finder, at, keys[..way], row, edit examiner)
      })
    }

    if not is_finished { return false }
  }

  true
}

// `earlier` has the keys of the step's earlier lookups. A row belongs to the first that finds it.
fn Walk.visit_row(
  edit self,
  edit finder: Search,
  at: Int,
  earlier: [List<Value>],
  row: Row,
  edit examiner: Examiner,
) -> Bool {
  check = @check
  step = check.plan.steps[at]
  if any way, key in earlier { project(row, step.lookups[way].columns) == key } { return true }

  finder.fill_found(step.source.slot, row)
  not finder.passes(step.tests) or @visit_from(edit finder, at + 1, edit examiner)
}

// Returns the rows that one of a step's lookups finds, and that pass its sieve.
fn Walk.sift(
  edit self,
  edit finder: Search,
  at: Int,
  sieve: Sieve,
  lookup: (Int, List<Value>),
  edit examiner: Examiner,
) -> Frozen<List<Row>> {
  if @sifted[at].get(lookup) is some(rows) { return rows }

  (plan, side) = (sieve.plans[lookup.0], @check.trigger.side)
  var passed = List<Row>()
  finder.for_each(plan, (edit found) => {
    if examiner.admits(found, side, sieve.gate) {
      passed.push(found.row(plan.steps[0].source.slot))
    }
  })

  rows = Frozen.of(passed)
  _ = @sifted[at].put(lookup, rows)
  rows
}
