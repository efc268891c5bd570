// Finds the violations that a batch has caused, by running only the checks that it triggers.
import ./batches { Changes, Side }
import ./checks { is_skipped }
import ./evidence { Matches }
import ./probes { Records }
import ./rules { Rule }
import ./search { Search, prepare, prepare_expr }
import ./sides { Sides }
import ./suspects { Examiner, Successors }
import ./tables { Row, Table }
import ./walks { Limits, usual_patience }

// What a batch's checks found for one rule, and what that took.
pub data Verdict { violations: Matches, work: Work }

// A rule whose `firings` is 0 was skipped, unless it was run in full, where nothing is counted.
pub data Work {
  rule: Text,
  is_full_run: Bool = false,
  firings: Int = 0,
  suspects: Int = 0,
  rows_read: Int = 0,
}

// The inspection of one rule.
type Inquiry {
  rule: read Rule,
  starts: List<List<Row>>,  // This has the rows that fired each of the rule's checks.
}

// Returns a verdict for each rule, given that none had a violation before the batch. The tables
// have to be in the state after it, and are left so.
pub fn inspect(
  rules: [Rule],
  edit tables: List<Table>,
  changes: Changes,
  patience: Size = usual_patience,
) -> List<Verdict> {
  claim result.size == rules.size
  claim every at, rule in rules {
    result[at].work.rule == rule.name
      and (result[at].work.firings == 0) == is_skipped(rule.checks, changes)
  }

  var inquiries = List<Inquiry>()
  for at, rule in rules {
    invariant are_about(inquiries, rules[..at], changes)

    inquiries.push(Inquiry { rule, starts: rule.checks.map(check => check.starts(changes)) })
  }

  // A match that has disappeared can only be traced in the state that had all of its rows.
  is_split = inquiries.any(inquiry => inquiry.needs(:before))
  var apart: Sides? = if is_split { sides.split(edit tables, changes) } else { none }
  verdicts = inquiries.map(inquiry => inquiry.verdict(edit tables, edit apart, changes, patience))
  if take apart is some(split) { split.rejoin(edit tables) }
  verdicts
}

// Judges a rule that's new, and so may have had violations before the batch.
pub fn run_in_full(rule: Rule, edit tables: List<Table>) -> Verdict {
  claim last Rule.all_violations(rule) returned found and result.violations == found

  Verdict {
    violations: rule.all_violations(edit tables),
    work: Work { rule: rule.name, is_full_run: true },
  }
}

spec fn are_about(inquiries: [Inquiry], rules: [Rule], changes: Changes) -> Bool {
  inquiries.size == rules.size and every at, inquiry in inquiries {
    inquiry.rule.name == rules[at].name
      and inquiry.has_no_start() == is_skipped(rules[at].checks, changes)
  }
}

spec fn Inquiry.has_no_start(self) -> Bool {
  every rows in @starts { rows.is_empty() }
}

// Returns the positions of the checks that have to run on this side.
fn Inquiry.fired(self, side: Side) -> List<Int> {
  var found = List<Int>()
  for at, check in @rule.checks {
    if check.trigger.side == side and not @starts[at].is_empty() { found.push(at) }
  }

  found
}

fn Inquiry.needs(self, side: Side) -> Bool { not @fired(side).is_empty() }

// Builds the indexes that the checks and the tests of their suspects need.
fn Inquiry.build_indexes(self, edit tables: List<Table>, edit apart: Sides?) {
  for side in Side.all {
    @prepare_side(side, edit tables)
    if edit apart is some(split) { @prepare_side(side, edit split.only_on(side)) }
  }
}

fn Inquiry.prepare_side(self, side: Side, edit tables: List<Table>) {
  for at in @fired(side) { prepare(edit tables, @rule.checks[at].plan) }
  if side == :after { prepare_expr(edit tables, @rule.query.condition) }
}

// A row that fires a check for one of the rule's own slots needn't be followed there from before
// the batch, since that check finds every violation that it's in.
fn Inquiry.successors(self, changes: Changes) -> Successors {
  if not @needs(:before) { return [] }

  @rule.query.sources.map(source => {
    var successors = Map<Row, Row?>()
    for change in changes.get(source.table) else [] {
      before = change.before else continue
      is_checked = @rule.checks.any(check => {
        trigger = check.trigger
        trigger.source.slot == source.slot and trigger.side == :after and trigger.fires(change)
      })

      successors[before] = if is_checked { none } else { change.after }
    }

    successors
  })
}

fn Inquiry.verdict(
  self,
  edit tables: List<Table>,
  edit apart: Sides?,
  changes: Changes,
  patience: Size,
) -> Verdict {
  claim result.work.rule == @rule.name and (result.work.firings == 0) == @has_no_start()

  firings = @starts.sum(rows => rows.size)
  work = Work { rule: @rule.name, firings }
  if firings == 0 { return Verdict { violations: [], work } }

  @build_indexes(edit tables, edit apart)
  limits = walks.limits_for(firings, patience)
  after = Search.for_check(records_on(:after, tables, apart), limits.memo_entries)
  var examiner = Examiner(@rule.query, @successors(changes), after)
  rows_joined = @run_checks(tables, apart, limits, edit examiner)
  Verdict {
    violations: examiner.violations(),
    work: Work {
      ..work,
      suspects: examiner.suspects,
      rows_read: rows_joined + examiner.finder.rows_read,
    },
  }
}

// Passes the examiner suspects until it has had enough. Returns how many rows were read to find
// them.
fn Inquiry.run_checks(
  self,
  tables: [Table],
  apart: Sides?,
  limits: Limits,
  edit examiner: Examiner,
) -> Int {
  var rows_read = 0
  for side in Side.all {
    var finder = Search.for_check(records_on(side, tables, apart), limits.memo_entries)
    is_finished = @fired(side)
      .all(at => walks.run(@rule.checks[at], @starts[at], limits, edit finder, edit examiner))

    rows_read += finder.rows_read
    if not is_finished { break }
  }

  rows_read
}

fn records_on(side: Side, tables: [Table], apart: Sides?) -> Records {
  match apart {
    some(split) => Records { tables, one_sided: split.only_on(side) }
    none => Records { tables }
  }
}
