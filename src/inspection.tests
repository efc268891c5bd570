// Where rule 6 of NOTES.md holds, and where it stops.
import ./batches { undo }
import ./describe
import ./draws { Draws, landmark }
import ./fixtures { empty_tables, perform, rule_of, tables_with }
import ./plain { Record, Shape, numbers_by_id }
import ./values { tuple_text }

fn verdict_on(
  script: [Text],
  rule: Rule,
  edit tables: List<Table>,
  patience: Size = usual_patience,
) -> Verdict {
  changes = perform(edit tables, script)
  inspect([rule], edit tables, changes, patience)[0]
}

// The tables of model.tests are too small for a check to run out of patience.
test "with shortcuts, a batch's violations are still those of a full run" (seed: u32) {
  set_time_limit(120s)
  var draw = Draws(seed)
  for _ in 0..10 {
    var state = draw.state()
    var tables = tables_with(draw.shapes, state)
    assertion = draw.rule()
    if not assertion.violations(state).is_empty() { continue }

    rule = rule_of(assertion.select(), tables)
    for _ in 0..20 {
      var proposed = copy state
      script = List.filled_by(1 + draw.below(6), _ => draw.edit_of_one(edit proposed))
      changes = perform(edit tables, script)
      found = inspect([rule], edit tables, changes, patience: 0)[0].violations
      expected = assertion.violations(proposed).map(records => {
        List.filled_by(records.size, at => draw.shapes[assertion.tables[at]].tuple(records[at]))
      })

      story = "{rule.text} on {state}: {script}"
      expect (story, found.map(rows => rows.map(row => tuple_text(row)))) == (story, expected)
      if found.is_empty() { state = proposed } else { undo(edit tables, changes) }
    }
  }
}

// An `exists` stops at its first match, so its work depends on the order of the rows in an index.
// Deletes shuffle a table, so two indexes only have the same order if they're built before any.
fn build_indexes(rule: Rule, edit tables: List<Table>) {
  for check in rule.checks { search.prepare(edit tables, check.plan) }
  prepare_expr(edit tables, rule.query.condition)
}

const landmark_row: Record = [landmark; 3]

// Returns rows that share each choice of columns with the landmark's row, as far as the key allows.
fn crowd(shape: Shape) -> List<Record> {
  var rows: List<Record> = [landmark_row]
  for n in 1..15 {
    var row = landmark_row
    for column in 0..3 {
      if ((min(n, 7) >> column) & 1) == 1 { row[column] = 9000 + n }
    }

    if not shape.has_duplicate(rows + [row]) { rows.push(row) }
  }

  rows
}

// Both databases have the landmark's row, since a check may look that up by its key.
test "if a rule is linked, rows that its links don't reach add no work" (seed: u32) {
  var draw = Draws.of_linked_rules(seed, names_landmark: each(false, true))
  patience = each(0, usual_patience)
  var state = draw.state()
  var alone = tables_with(draw.shapes, state.map(records => records + [landmark_row]))
  var crowded =
    tables_with(draw.shapes, List.filled_by(3, at => state[at] + crowd(draw.shapes[at])))

  rule = rule_of(draw.rule().select(), alone)
  expect (rule.text, describe.checks(rule).any(line => line.contains("scan"))) == (rule.text, false)

  // A full run has to start somewhere, and follows links from there.
  expect rule.query.plan.steps[1..].all(step => not "{step}".contains("scan"))

  build_indexes(rule, edit alone)
  build_indexes(rule, edit crowded)
  for _ in 0..10 {
    script = List.filled_by(1 + draw.below(3), _ => draw.edit_of_one(edit state))
    expect (rule.text, verdict_on(script, rule, edit crowded, patience))
      == (rule.text, verdict_on(script, rule, edit alone, patience))
  }
}

// Returns how many more rows a write's checks read once there are 50 other sections, all in room 1
// and each with a student waiting.
fn extra_reads(rest: Str, write: Text) -> Int {
  var alone = empty_tables()
  _ = perform(edit alone, [
    "insert into rooms values (1, 30);",
    "insert into sections values (1, 'art', 1);",
  ])
  var crowded = copy alone
  for n in 100..150 {
    _ = perform(edit crowded, [
      "insert into sections values ({n}, 'c{n}', 1);",
      "insert into enrollments values ('s{n}', {n}, true);",
    ])
  }

  rule = rule_of("select * from {rest};", alone)
  work = verdict_on([write], rule, edit alone).work
  expect work.firings > 0

  extra = verdict_on([write], rule, edit crowded).work.rows_read - work.rows_read
  expect describe.checks(rule).any(line => line.contains("scan")) == (extra > 0)
  extra
}

const new_section = "insert into sections values (2, 'law', 2);"

test "a constant doesn't lead a check away from the changed row" {
  expect extra_reads(
    "rooms r, enrollments e, sections s where waiting = true and section = s.id and room = r.id",
    "insert into rooms values (2, 5);",
  ) == 0
  expect extra_reads(
    "rooms r where exists (select * from sections where room = 1 and room = r.id)",
    "insert into rooms values (2, 5);",
  ) == 0
}

test "nor does a row that the rule names by its key" {
  rule = """
    rooms r, sections a, enrollments e, sections b
    where r.id = 1 and a.room = r.id and e.section = a.id and b.course = e.student
    """
  expect extra_reads(rule, new_section) == 0
}

test "nor does such a row lead on while its own link is still untested" {
  rule = """
    sections a, rooms r, sections b, enrollments e where r.id = 1 and b.room = r.id and e.section = b.id
      and (r.id = a.room and e.waiting or r.capacity = a.room)
    """
  expect extra_reads(rule, new_section) == 0
}

test "nor is a subquery run on such a row before its link is tested" {
  rule = """
    rooms a where exists (select * from rooms r
      where r.id = 1 and (select count(*) from sections where room = r.id) > 0 and r.capacity = a.capacity)
    """
  expect extra_reads(rule, "insert into rooms values (2, 5);") == 0
}

test "a table that no link leads to is scanned, and explain says so" {
  for condition in [
    "a.id < b.id",
    "a.room = b.room or a.id < b.id",
    "a.id + a.room = b.id + b.room",
  ] {
    expect extra_reads("sections a, sections b where {condition}", new_section) == 100
  }
}

test "a check follows arithmetic from either end" {
  for link in ["b.id = a.id + 1", "b.room - a.room = 5", "9 - (a.id + 1) = -b.room + 3"] {
    expect extra_reads("sections a, sections b where {link}", new_section) == 0
  }
}

test "a check follows each alternative of an `or`" {
  link = "a.room = b.room or a.course = b.course"
  expect extra_reads("sections a, sections b where {link}", new_section) == 0
  expect extra_reads(
    "sections a where (select count(*) from sections b where {link}) > 2",
    new_section,
  ) == 0
}

fn insert(table: Str, count: Size, row: fn(Int) -> Text) -> Text {
  "insert into {table} values {List.filled_by(count, n => "({row(n)})").join(", ")};"
}

test "a check doesn't try every way through nested subqueries" {
  var tables = empty_tables()
  _ = perform(edit tables, [insert("rooms", 20, n => "{n}, 5")])
  seats = "{"(select sum(".repeat(5)}capacity{") from rooms)".repeat(5)}"
  rule = rule_of("select * where {seats} <= 0;", tables)

  // The check reads the table for each of the four outer sums, and the suspect for all five.
  expect verdict_on(
    ["update rooms set capacity = 4 where id = 1;"],
    rule,
    edit tables,
  ).work.rows_read == 9 * 20
}

test "changed rows that lead to the same suspects only read them once" {
  var tables = empty_tables()
  _ = perform(edit tables, [insert("sections", 200, n => "{n}, 'art', 1")])
  like_credit_limit = """
    select * from enrollments e where 999 < (
      select sum(room) from enrollments x join sections on id = x.section where x.student = e.student);
    """
  rule = rule_of(like_credit_limit, tables)

  // The check reads each section and enrollment once, and so does the sum.
  batch = insert("enrollments", 200, n => "'ann', {n}, false")
  expect verdict_on([batch], rule, edit tables).work.rows_read == 4 * 200
}

// Draws a sum that's the same for all rows of the query around it, which agree in c1. Its own
// tables are joined one to one, so a full run reads each of them once.
fn draw_group_total(edit draw: Draws, depth: Int) -> Text {
  (own, around) = ("x{depth}", "x{depth + 1}")
  var sources = "t{draw.below(3)} {own}", tests: List<Text> = ["true"]
  for n in 0..draw.below(3) {
    joined = "{own}_{n}"
    sources += " join t{draw.below(3)} {joined} on {joined}.c{2 * draw.below(2)} = {own}.c{2 * draw.below(2)}"
    if draw.below(2) == 0 { tests.push("{joined}.c0 <= {own}.c2") }
  }

  if draw.below(2) == 0 { tests.push("{own}.c2 > 0") }
  if draw.below(4) > 0 { tests.push("{own}.c1 = {around}.c1") }
  inner = if depth == 0 { "0" } else { draw_group_total(edit draw, depth - 1) }
  "(select sum({own}.c2 + {inner}) from {sources} where {tests.join(" and ")})"
}

// Returns how many rows the checks read to fill each table with this many, and to empty it again.
fn reads_to_fill_and_empty(select: Str, size: Size) -> Int {
  var tables = tables_with(List.filled(3, numbers_by_id), [[], [], []])
  rule = rule_of(select, tables)
  inserts = List.filled_by(3, table => insert("t{table}", size, n => "{n + 1}, 0, {n + 1}"))
  deletes = List.filled_by(3, table => "delete from t{table};")
  [inserts, deletes].sum(batch => verdict_on(batch, rule, edit tables).work.rows_read)
}

test "under totals over one large group, twice the rows take at most twice the work" (seed: u32) {
  var draw = Draws(seed)
  depth = draw.below(3)
  select = "select * from t0 x{depth + 1} where c2 = 0 - {draw_group_total(edit draw, depth)};"
  is_linear = reads_to_fill_and_empty(select, 10) <= 2 * reads_to_fill_and_empty(select, 5)
  expect (select, is_linear) == (select, true)
}

// Draws a rule against two rows of t0 that share c1, unless t1 lets off that value or one of the
// rows. It may reach t1 by way of t2, which has a row for each value.
fn draw_pair_rule(edit draw: Draws) -> Text {
  row = ["a", "b"][draw.below(2)]
  link = ["a.c1 = b.c1", "b.c1 - a.c1 = 0", "(a.c1 = b.c1 or a.c2 = b.c2)"][draw.below(3)]
  (third, listing) = match draw.below(3) {
    0 => ("", "s.c1 = {row}.c1")
    1 => ("", "s.c2 = {row}.c0")
    else => (" join t2 r on r.c0 = {row}.c1", "s.c1 = r.c0")
  }

  is_unlisted = match draw.below(3) {
    0 => "not exists (select * from t1 s where {listing})"
    1 => "(select count(*) from t1 s where {listing} and s.c0 < 2) = 0"
    else => "({row}.c0 < 0 or not exists (select * from t1 s where {listing}))"
  }

  order = ["<>", "<", ">"][draw.below(3)]
  "select * from t0 a join t0 b on {link}{third} where a.c0 {order} b.c0 and {is_unlisted};"
}

// Returns how many rows the checks read for each of some batches, all of which are accepted.
fn reads_around_exemption(select: Str, size: Size) -> List<Int> {
  var tables = tables_with(List.filled(3, numbers_by_id), [[], [], [[0, 0, 0]]])
  rule = rule_of(select, tables)
  listed = insert("t1", size, n => "{-n}, {min(n, 1)}, {n}")
  crowding = insert("t0", size, n => "{n}, 0, {n}")
  batches: List<List<Text>> = [
    [listed, "insert into t1 values (1, 0, 0);", crowding],
    ["delete from t1 where c0 = 1;"],
    ["delete from t1;", "delete from t0;"],
    [listed, crowding],
    ["delete from t1;", "update t0 set c1 = c0;"],
  ]
  batches.map(batch => {
    verdict = verdict_on(batch, rule, edit tables, patience: 0)
    expect verdict.violations.is_empty()
    verdict.work.rows_read
  })
}

test "a check doesn't go through the pairs that a rule lets off by one of their rows" (seed: u32) {
  var draw = Draws(seed)
  select = draw_pair_rule(edit draw)
  (few, many) = (reads_around_exemption(select, 20), reads_around_exemption(select, 40))
  for at, reads in many {
    expect (select, at, reads <= 5 * few[at] / 2) == (select, at, true)
  }
}
