// Runs a check's join from the rows that fired it, with the check's merges and shortcuts.
import ./checks { Check }
import ./memos { Memo }
import ./probes { Probe }
import ./search { Search }
import ./shortcuts { Shortcut, Sieve }
import ./suspects { Examiner }
import ./tables { Row }
import ./values { Value }

// A rule's checks take shortcuts once they've read this many rows for each that fired them. Tests
// pass 0, to reach them.
pub const usual_patience = 10

// That goes as if this many more rows had fired them, so that a small batch seldom takes any.
const spare_firings = 1000

pub data Limits {
  memo_entries: Int,
  // A shortcut may run a subquery that no suspect needs, so none is taken until the finder has read
  // this many rows.
  plain_reads: Int,
}

// A check's work mustn't depend on how many rows the tables have, so its limits go by the batch.
pub fn limits_for(firings: Int, patience: Size) -> Limits {
  Limits {
    memo_entries: memos.limit_for(firings),
    plain_reads: patience * (firings + spare_firings),
  }
}

// Passes the examiner the suspects that these rows lead to, and returns false if it has had enough.
// The finder's tables have to be on the trigger's side of the batch.
pub fn run(
  check: Check,
  starts: [Row],
  limits: Limits,
  edit finder: Search,
  edit examiner: Examiner,
) -> Bool {
  from constants

  var walk = Walk {
    check,
    plain_reads: limits.plain_reads,
    taken: check.plan.steps.map(_ => Memo(limits.memo_entries)),
    sifted: check.plan.steps.map(_ => Memo(limits.memo_entries)),
  }

  starts.all(row => {
    finder.fill(check.trigger.source.slot, row)
    not finder.passes(check.plan.tests) or walk.visit_from(edit finder, 0, edit examiner)
  })
}

// It remembers the routes that it has taken and the rows that it has sifted, so it's only good
// while the tables stay as they are.
type Walk {
  check: read Check,
  plain_reads: Int,
  taken: List<Memo<List<Value>, ()>>,
  // For each step, by a lookup's position and its key, the rows that passed the sieve.
  sifted: List<Memo<(Int, List<Value>), Frozen<List<Row>>>>,
}

// This leaves any route that can only repeat an earlier one's suspects, or that a shortcut rules
// out.
fn Walk.visit_from(edit self, edit finder: Search, at: Int, edit examiner: Examiner) -> Bool {
  from constants

  check = @check
  side = check.trigger.side
  step = check.plan.steps.get(at) else return examiner.examine(finder, side)

  if check.merges[at] is some(places) {
    values = places.map(place => copy finder.row(place.slot)[place.position])
    if not @taken[at].put(values, ()) { return true }
  }

  shortcut: read Shortcut? = if finder.rows_read < @plain_reads {
    none
  } else {
    check.shortcuts[at]
  }

  if shortcut is some(quick) and not examiner.admits(finder, side, quick.gate) { return true }

  finder.visit_lookups(step, (edit search, probe) => {
    shortlist = shortcut.map(quick => @sift(edit search, at, quick.sieve, probe, edit examiner))
    search.visit_rows(probe, shortlist, (edit found) => {
      @visit_from(edit found, at + 1, edit examiner)
    })
  })
}

// Returns the rows that the probe's lookup finds, and that pass its sieve.
fn Walk.sift(
  edit self,
  edit finder: Search,
  at: Int,
  sieve: Sieve,
  probe: Probe,
  edit examiner: Examiner,
) -> Frozen<List<Row>> {
  from constants

  lookup = (probe.way, copy probe.key)
  if @sifted[at].get(lookup) is some(rows) { return rows }

  (plan, side) = (sieve.plans[probe.way], @check.trigger.side)
  var passed = List<Row>()
  finder.for_each(plan, (edit found) => {
    if examiner.admits(found, side, sieve.gate) {
      passed.push(found.row(plan.steps[0].source.slot))
    }
  })

  rows = Frozen.of(passed)
  _ = @sifted[at].put(lookup, rows)
  rows
}
