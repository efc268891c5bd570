// Compares the engine with the plain model, on random tables, rules and batches.
import system { FakeDisk }
import ./batches { Change, Changes, DuplicateKey }
import ./draws { Draws }
import ./engine { Engine, Rejection }
import ./evidence { Evidence }
import ./fixtures { parse }
import ./plain { Assertion, Explainer, Formula, Record, Shape, State, numbers_by_id }
import ./store { Thresholds }
import ./tables { Row }
import ./tokens { Mistake }
import ./values { Value, tuple_text }

with Fs, Disk, FileInfo, FileControl = FakeDisk.new()

// Three tables of four rows can't have more matches than this.
const shown = 64

// Runs one statement, and returns the name and the evidence of each rule that it was rejected for.
fn Engine.run(edit self, text: Str) -> List<Text> {
  match parse(text) {
    :revision(revision) => @revise_alone(revision, shown)
    :write(write) => @write(write)
    :commit if @is_migrating() => @commit_migration(shown)
    :commit => _ = @commit(shown)
    :rollback => @rollback()
    else => panic("the model makes no other statement")
  } catch Rejection(rejection) {
    expect not rejection.breaches.is_empty()
    return rejection.breaches.map(breach => "{breach.rule}: {listing(breach.evidence)}")
  }

  []
}

fn Engine.run_in_batch(edit self, statements: [Text]) {
  for text in statements {
    if parse(text) is :revision(revision) { @migrate(revision) } else { _ = @run(text) }
  }
}

fn listing(evidence: Evidence) -> Text {
  items = evidence.witnesses.map(witness => {
    findings = witness.findings.map(finding => "{finding.value} from {listing(finding.evidence)}")
    (witness.rows.map(row => tuple_text(row)) + findings).join(" ")
  })

  "{evidence.count} [{items.join("; ")}]"
}

fn Engine.fill(edit self, shapes: [Shape], state: State) {
  for table, records in state {
    _ = @run(shapes[table].definition(table))
    for record in records {
      _ = @run("insert into t{table} values {shapes[table].tuple(record)};")
    }

    _ = @run("commit;")
  }
}

data NamedRule { name: Text, assertion: Assertion }

fn NamedRule.definition(self) -> Text { "create rule {@name} as {@assertion.select()}" }

// What the database should hold. Each method takes one step in both it and the engine.
type Model { draw: Draws, state: State, rules: List<NamedRule> = [] }

fn Model.breaches(self, rules: [NamedRule], state: State) -> List<Text> {
  explainer = Explainer { shapes: @draw.shapes, state, shown }
  rules
    .filter(rule => not rule.assertion.violations(state).is_empty())
    .map(rule => "{rule.name}: {explainer.evidence(rule.assertion)}")
}

// Offers rules that some state breaks, until the engine accepts one.
fn Model.add_rule(edit self, edit opened: Engine, name: Text) {
  loop {
    rule = NamedRule { name, assertion: @draw.rule() }
    if rule.assertion.violations(@draw.state()).is_empty() { continue }

    text = rule.definition()
    expected = @breaches([rule], @state)
    expect (text, opened.run(text)) == (text, expected)
    if expected.is_empty() { return @rules.push(rule) }
  }
}

// The new rule takes the old one's name.
fn Model.replace_rule(edit self, edit opened: Engine) {
  at = @draw.below(@rules.size)
  name = @rules.remove(at).name
  _ = opened.run("drop rule {name};")
  @add_rule(edit opened, name)
}

fn Model.run_batch(edit self, edit opened: Engine) {
  var proposed = @state, story = "{@rules.map(rule => rule.definition()).join(" ")} on {@state}:"
  for _ in 0..=@draw.below(4) {
    statement = @draw.write(edit proposed)
    story += " {statement}"
    if any table, records in proposed { @draw.shapes[table].has_duplicate(records) } {
      expect opened.run(statement) fails DuplicateKey { .. }
      return
    }

    _ = opened.run(statement)
  }

  if @draw.below(20) == 0 {
    _ = opened.run("rollback;")
    return
  }

  expected = @breaches(@rules, proposed)
  expect (story, opened.run("commit;")) == (story, expected)
  if expected.is_empty() { @state = proposed }
}

// Takes a step of a batch in the model alone. Returns its statements, and whether the last of them
// is a mistake.
fn Model.draw_step(edit self) -> (List<Text>, Bool) {
  match @draw.below(8) {
    0..=1 => (@draw.new_key(edit @state), false)
    2..=3 => @renew_last_column()
    4 => {
      name = @rules.remove(@draw.below(@rules.size)).name
      rule = NamedRule { name, assertion: @draw.rule() }
      @rules.push(rule)
      (["drop rule {name};", rule.definition()], false)
    }
    else => ([@draw.write(edit @state)], false)
  }
}

fn Model.renew_last_column(edit self) -> (List<Text>, Bool) {
  table = @draw.below(3)
  shape = @draw.shapes[table]
  drop = "alter table t{table} drop column c2;"
  if shape.key_columns().has(2) or @rules.any(rule => rule.assertion.names(table, 2)) {
    return ([drop], true)
  }

  kind = shape.kinds[2]
  default = @draw.value(kind)
  for edit record in @state[table] { record[2] = default }
  ([drop, "alter table t{table} add column c2 {kind.name} default {kind.literal(default)};"], false)
}

// Returns whether it was saved. If it wasn't, the model is left partway.
fn Model.try_migration(edit self, edit opened: Engine) -> Bool {
  var story = "{@rules.map(rule => rule.definition()).join(" ")} on {@draw.shapes} {@state}:"
  for _ in 0..=@draw.below(5) {
    (step, is_mistake) = @draw_step()
    statements = if @draw.below(4) == 0 { @draw.under_other_names(step) } else { step }
    story += " {statements.join(" ")}"
    if is_mistake {
      expect opened.run_in_batch(statements) fails Mistake { .. }
      return false
    }

    if any table, records in @state { @draw.shapes[table].has_duplicate(records) } {
      expect opened.run_in_batch(statements) fails DuplicateKey { .. }
      return false
    }

    opened.run_in_batch(statements)
    @expect_same_contents(edit opened)
  }

  if @draw.below(20) == 0 {
    _ = opened.run("rollback;")
    return false
  }

  expected = @breaches(@rules, @state)
  expect (story, opened.run("commit;")) == (story, expected)
  expected.is_empty()
}

fn Model.run_migration(edit self, edit opened: Engine) {
  (shapes, state, rules) = (copy @draw.shapes, copy @state, copy @rules)
  if @try_migration(edit opened) { return }

  @draw.shapes = shapes
  @state = state
  @rules = rules
}

fn Model.expect_same_contents(self, edit opened: Engine) {
  expect opened.database.rules.map(rule => copy rule.text) == @rules.map(rule => rule.definition())
  for table, records in @state {
    expect opened.database.tables[table].schema.key == @draw.shapes[table].key_columns()
    expect opened.database.tables[table].bulk.values == 3 * records.size
    :select(select) = parse("select * from t{table};") else panic("it's a select")
    expect opened.select(select).map(row => tuple_text(row))
      == records.sorted().map(record => @draw.shapes[table].tuple(record))
  }
}

fn Model.create(edit self, folder: Path, rule_count: Int) {
  var opened = engine.open(folder)
  opened.fill(@draw.shapes, @state)
  for n in 0..rule_count { @add_rule(edit opened, "rule{n}") }
}

// Half of these runs make checkpoints, and the others leave a long log to replay.
fn Model.reopen_and_play(edit self, folder: Path) {
  checkpoint_bytes = if @draw.below(2) == 0 { 1 } else { 1 << 20 }
  var opened = engine.open(folder, Thresholds { checkpoint_bytes, spare_bytes: 0 })
  @expect_same_contents(edit opened)
  for _ in 0..20 {
    match @draw.below(20) {
      0 => @replace_rule(edit opened)
      1..=4 => @run_migration(edit opened)
      else => @run_batch(edit opened)
    }

    opened.compact_if_due()
    @expect_same_contents(edit opened)
  }

  if @draw.below(2) == 0 { opened.end_turn() }
}

fn play(seed: Int, folder: Path, rule_count: Int) {
  var draw = Draws(seed)
  state = draw.state()
  var model = Model { draw, state }
  model.create(folder, rule_count)
  for _ in 0..3 { model.reopen_and_play(folder) }
}

// With one rule, most batches are accepted, so the records wander furthest.
test "a batch or a rule is rejected for exactly the violations that a full run finds" (seed: u32) {
  set_time_limit(300s)
  for round in 0..10 { play(10 * Int(seed) + round, "db{round}", rule_count: 1) }
}

test "a batch is judged by every rule that's in force" (seed: u32) {
  set_time_limit(300s)
  for rule_count in [2, 5, 9] {
    play(10 * Int(seed) + rule_count, "db{rule_count}", rule_count)
  }
}

// Every table with up to two rows whose values are 0 or 1.
fn small_tables() -> List<List<Record>> {
  var all: List<List<Record>> = [[]]
  for key in 0..2 {
    all = all.flat_map(rows => [copy rows] + List.filled_by(4, n => rows + [[key, n / 2, n % 2]]))
  }

  all
}

// Returns the row that's gone and the row that's new, if the tables differ by one edit.
fn single_edit(before: List<Record>, after: List<Record>) -> (Record?, Record?)? {
  (gone, added) =
    (before.filter(row => not after.has(row)), after.filter(row => not before.has(row)))
  if before == after or gone.size > 1 or added.size > 1 { return none }
  (copy gone.first(), copy added.first())
}

// Tries every edit in every small state that passes the rule, and says which ever break it.
fn harmful_edits(rule: Assertion, table: Int) -> Map<(Record?, Record?), Bool> {
  var found = Map<(Record?, Record?), Bool>()
  choices = small_tables()
  for other in choices {
    passes = choices.map(
      rows => rule.violations(if table == 0 { [rows, other] } else { [other, rows] }).is_empty()
    )
    for from, before in choices {
      for to, after in choices {
        edit is_harmful = found.get_or_insert(single_edit(before, after) else continue, false)
        if passes[from] and not passes[to] { is_harmful = true }
      }
    }
  }

  found
}

fn and_also(first: Formula, second: Formula) -> Formula { :operation("and", first, second) }

// A foreign key, a prerequisite, an exclusion and a capacity.
fn typical_rules() -> List<Assertion> {
  refers = Formula.operation("=", :column(1, 0), :column(0, 1))
  passed = and_also(refers, :operation(">=", :column(1, 1), :literal(:int, 1)))
  members = Formula.count([1], :operation("=", :column(1, 1), :column(0, 0)))
  [
    Assertion { tables: [0], condition: :negated(:exists([1], refers)) },
    Assertion { tables: [0], condition: :negated(:exists([1], passed)) },
    Assertion { tables: [0, 1], condition: passed },
    Assertion { tables: [0], condition: :operation(">", members, :column(0, 1)) },
  ]
}

fn as_row(record: Record?) -> Row? { Frozen.of((try record).map(n => Value.int(n))) }

test "a typical rule's checks are triggered only by edits that can break it" {
  rule = typical_rules()[each(0..4)]
  var opened = engine.open("db")
  opened.fill([numbers_by_id, numbers_by_id], [[], []])
  expect opened.run("create rule r as {rule.select()}").is_empty()
  checks = opened.database.rules[0].checks
  for table in 0..2 {
    for (before, after), is_harmful in harmful_edits(rule, table) {
      changes: Changes =
        Map.of_pairs([(table, [Change { before: as_row(before), after: as_row(after) }])])
      is_triggered = checks.any(check => not check.starts(changes).is_empty())
      expect (table, before, after, is_triggered) == (table, before, after, is_harmful)
    }
  }
}
