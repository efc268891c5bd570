// Compares the engine with the plain model, on random tables, rules and batches.
import system { FakeDisk }
import ./batches { Change, Changes }
import ./draws { Draws }
import ./engine { Engine, Rejection }
import ./fixtures { parse }
import ./plain { Assertion, Formula, Record, Shape, State, numbers_by_id }
import ./tables { Row }
import ./values { Value, tuple_text }

with Fs, Disk, FileInfo, FileControl = FakeDisk.new()

// Runs one statement, and returns the violations that it was rejected for.
fn Engine.run(edit self, text: Str) -> List<List<Text>> {
  shown = 64  // Three tables of four rows can't have more matches than this.
  match parse(text) {
    :create_table(definition) => @create_table(definition)
    :create_rule(definition) => @create_rule(definition, shown)
    :write(write) => @write(write)
    :commit => _ = @commit(shown)
    else => panic("the model makes no other statement")
  } catch Rejection(rejection) {
    witnesses = rejection.breaches[0].evidence.witnesses
    expect not witnesses.is_empty()
    return witnesses.map(witness => witness.rows.map(row => tuple_text(row)))
  }

  []
}

fn engine_with(shapes: [Shape], state: State, folder: Path) -> Engine {
  var opened = engine.open(folder)
  for table, records in state {
    _ = opened.run(shapes[table].definition(table))
    for record in records {
      _ = opened.run("insert into t{table} values {shapes[table].tuple(record)};")
    }

    _ = opened.run("commit;")
  }

  opened
}

fn violations(rule: Assertion, shapes: [Shape], state: State) -> List<List<Text>> {
  rule.violations(state)
    .map(rows => List.filled_by(rows.size, at => shapes[rule.tables[at]].tuple(rows[at])))
}

// Offers rules that some state breaks, until the engine accepts one.
fn install_rule(edit draw: Draws, edit opened: Engine, state: State) -> (Assertion, Text) {
  loop {
    rule = draw.rule()
    if rule.violations(draw.state()).is_empty() { continue }

    text = "create rule drawn as {rule.select()}"
    expected = violations(rule, draw.shapes, state)
    expect (text, opened.run(text)) == (text, expected)
    if expected.is_empty() { return (rule, text) }
  }
}

fn play(seed: Int, folder: Path) {
  var draw = Draws(seed), state = draw.state(), opened = engine_with(draw.shapes, state, folder)
  (rule, text) = install_rule(edit draw, edit opened, state)
  for _ in 0..40 {
    var proposed = state
    edits = List.filled_by(1 + draw.below(4), _ => draw.edit_of_one(edit proposed))
    for statement in edits { _ = opened.run(statement) }

    story = "{text} on {state}: {edits.join(" ")}"
    expected = violations(rule, draw.shapes, proposed)
    expect (story, opened.run("commit;")) == (story, expected)
    if expected.is_empty() { state = proposed }
  }
}

test "a batch or a rule is rejected for exactly the violations that a full run finds" (seed: u32) {
  set_time_limit(120s)
  for round in 0..10 { play(10 * Int(seed) + round, "db{round}") }
}

// Every table with up to two rows whose values are 0 or 1.
fn small_tables() -> List<List<Record>> {
  var all: List<List<Record>> = [[]]
  for key in 0..2 {
    all = all.flat_map(rows => [copy rows] + List.filled_by(4, n => rows + [[key, n / 2, n % 2]]))
  }

  all
}

// Returns the row that's gone and the row that's new, if the tables differ by one edit.
fn single_edit(before: List<Record>, after: List<Record>) -> (Record?, Record?)? {
  (gone, added) =
    (before.filter(row => not after.has(row)), after.filter(row => not before.has(row)))
  if before == after or gone.size > 1 or added.size > 1 { return none }
  (copy gone.first(), copy added.first())
}

// Tries every edit in every small state that passes the rule, and says which ever break it.
fn harmful_edits(rule: Assertion, table: Int) -> Map<(Record?, Record?), Bool> {
  var found = Map<(Record?, Record?), Bool>()
  choices = small_tables()
  for other in choices {
    passes = choices.map(
      rows => rule.violations(if table == 0 { [rows, other] } else { [other, rows] }).is_empty()
    )
    for from, before in choices {
      for to, after in choices {
        edit is_harmful = found.get_or_insert(single_edit(before, after) else continue, false)
        if passes[from] and not passes[to] { is_harmful = true }
      }
    }
  }

  found
}

fn and_also(first: Formula, second: Formula) -> Formula { :operation("and", first, second) }

// A foreign key, a prerequisite, an exclusion and a capacity.
fn typical_rules() -> List<Assertion> {
  refers = Formula.operation("=", :column(1, 0), :column(0, 1))
  passed = and_also(refers, :operation(">=", :column(1, 1), :literal(:int, 1)))
  members = Formula.count([1], :operation("=", :column(1, 1), :column(0, 0)))
  [
    Assertion { tables: [0], condition: :negated(:exists([1], refers)) },
    Assertion { tables: [0], condition: :negated(:exists([1], passed)) },
    Assertion { tables: [0, 1], condition: passed },
    Assertion { tables: [0], condition: :operation(">", members, :column(0, 1)) },
  ]
}

fn as_row(record: Record?) -> Row? { Frozen.of((try record).map(n => Value.int(n))) }

test "a typical rule's checks are triggered only by edits that can break it" {
  rule = typical_rules()[each(0..4)]
  var opened = engine_with([numbers_by_id, numbers_by_id], [[], []], "db")
  expect opened.run("create rule r as {rule.select()}").is_empty()
  checks = opened.database.rules[0].checks
  for table in 0..2 {
    for (before, after), is_harmful in harmful_edits(rule, table) {
      changes: Changes =
        Map.of_pairs([(table, [Change { before: as_row(before), after: as_row(after) }])])
      is_triggered = checks.any(check => not check.starts(changes).is_empty())
      expect (table, before, after, is_triggered) == (table, before, after, is_harmful)
    }
  }
}
