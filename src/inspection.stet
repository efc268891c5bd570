// Finds the violations that a batch has caused, by running only the checks that it triggers.
import ./batches { Changes, Side, move_to }
import ./checks { is_skipped }
import ./evidence { Matches, most_matches }
import ./memos { Memo }
import ./queries { Query }
import ./rules { Rule }
import ./search { Match, Search, prepare, prepare_expr, sort_matches }
import ./tables { Row, Table }

// What a batch's checks found for one rule, and what that took.
pub data Verdict { violations: Matches, work: Work }

// A rule whose `firings` is 0 was skipped, unless it was run in full, where nothing is counted.
pub data Work {
  rule: Text,
  is_full_run: Bool = false,
  firings: Int = 0,
  suspects: Int = 0,
  rows_read: Int = 0,
}

// The inspection of one rule.
type Inquiry {
  rule: read Rule,
  starts: List<List<Row>>,     // This has the rows that fired each of the rule's checks.
  traced: Set<Match> = Set(),  // These suspects were found in the state before the batch.
  rows_read: Int = 0,
}

// Returns a verdict for each rule, given that none had a violation before the batch. The tables
// have to be in the state after it, and are left so.
pub fn inspect(rules: [Rule], edit tables: List<Table>, changes: Changes) -> List<Verdict> {
  claim result.size == rules.size
  claim every at, rule in rules {
    result[at].work.rule == rule.name
      and (result[at].work.firings == 0) == is_skipped(rule.checks, changes)
  }

  var inquiries = List<Inquiry>()
  for at, rule in rules {
    invariant are_about(inquiries, rules[..at], changes)

    inquiries.push(Inquiry { rule, starts: rule.checks.map(check => check.starts(changes)) })
  }

  // A match that has disappeared can only be traced in the state that had all of its rows.
  if inquiries.any(inquiry => inquiry.needs(:before)) {
    move_to(:before, edit tables, changes)
    for edit inquiry in inquiries {
      invariant are_about(inquiries, rules, changes)

      inquiry.trace_back(edit tables, changes)
    }

    move_to(:after, edit tables, changes)
  }

  inquiries.map(inquiry => inquiry.verdict(edit tables))
}

// Judges a rule that's new, and so may have had violations before the batch.
pub fn run_in_full(rule: Rule, edit tables: List<Table>) -> Verdict {
  claim last Rule.all_violations(rule) returned found and result.violations == found

  Verdict {
    violations: rule.all_violations(edit tables),
    work: Work { rule: rule.name, is_full_run: true },
  }
}

spec fn are_about(inquiries: [Inquiry], rules: [Rule], changes: Changes) -> Bool {
  inquiries.size == rules.size and every at, inquiry in inquiries {
    inquiry.rule.name == rules[at].name
      and inquiry.has_no_start() == is_skipped(rules[at].checks, changes)
  }
}

spec fn Inquiry.has_no_start(self) -> Bool {
  every rows in @starts { rows.is_empty() }
}

// Returns the positions of the checks that have to run on this side.
fn Inquiry.fired(self, side: Side) -> List<Int> {
  var found = List<Int>()
  for at, check in @rule.checks {
    if check.trigger.side == side and not @starts[at].is_empty() { found.push(at) }
  }

  found
}

fn Inquiry.firings(self) -> Int { @starts.sum(rows => rows.size) }

fn Inquiry.memo_limit(self) -> Int { memos.limit_for(@firings()) }

fn Inquiry.needs(self, side: Side) -> Bool { not @fired(side).is_empty() }

fn Inquiry.prepare_checks(self, side: Side, edit tables: List<Table>) {
  for at in @fired(side) { prepare(edit tables, @rule.checks[at].plan) }
}

// Stops when `visitor` returns false, and returns how many rows it read.
fn Inquiry.run_checks(self, side: Side, tables: [Table], visitor: fn(Match) -> Bool) -> Int {
  var finder = Search.for_check(tables, @memo_limit())
  for at in @fired(side) {
    if not @rule.checks[at].visit_suspects(edit finder, @starts[at], @memo_limit(), visitor) {
      break
    }
  }

  finder.rows_read
}

fn Inquiry.trace_back(edit self, edit tables: List<Table>, changes: Changes) {
  @prepare_checks(:before, edit tables)
  var suspects = Set<Match>()
  @rows_read = @run_checks(:before, tables, rows => {
    suspects.add(rows)
    true
  })

  @traced = carried_over(suspects, @rule.query, changes)
}

// Turns suspects from before the batch into what they've become, unless it deleted a row of theirs.
fn carried_over(suspects: Set<Match>, rule: Query, changes: Changes) -> Set<Match> {
  if suspects.is_empty() { return Set() }

  successors = rule.sources.map(source => {
    Map.of(changes.get(source.table) else [], change => (copy change.before, copy change.after))
  })

  Set.of(suspects.filter_map(rows => {
    var current = List<Row>()
    for at, row in rows {
      current.push(try (successors[at].get(some(row)) else some(row)))
    }

    current
  }))
}

// Like `run_checks` after the batch, but begins with the suspects that were traced back.
fn Inquiry.visit_suspects(self, tables: [Table], visitor: fn(Match) -> Bool) -> Int {
  if @traced.all(visitor) { @run_checks(:after, tables, visitor) } else { 0 }
}

// A suspect is a violation if the rule's whole condition holds of it. Each is tested as it's found,
// so that a flood of violations can be cut short.
fn Inquiry.verdict(self, edit tables: List<Table>) -> Verdict {
  claim result.work.rule == @rule.name and (result.work.firings == 0) == @has_no_start()

  query = @rule.query
  @prepare_checks(:after, edit tables)
  if @needs(:after) or not @traced.is_empty() { prepare_expr(edit tables, query.condition) }

  var finder = Search.for_check(tables, @memo_limit()), tested = Memo<Match, ()>(@memo_limit())
  var suspects = 0, found = Set<Match>()
  rows_joined = @visit_suspects(tables, rows => {
    if not tested.put(rows, ()) { return true }

    suspects += 1
    finder.fill_match(query, rows)
    if finder.value(query.condition).is_true() { found.add(rows) }
    found.size < most_matches
  })

  var violations = found.keys()
  sort_matches(edit violations)

  work = Work {
    rule: @rule.name,
    firings: @firings(),
    suspects,
    rows_read: @rows_read + rows_joined + finder.rows_read,
  }

  Verdict { violations, work }
}
