// Runs a script against an open database, and prints what each statement did.
import ./batches { DuplicateKey }
import ./describe
import ./engine { Engine, Rejection }
import ./parser
import ./report
import ./syntax { Statement }
import ./tokens { Mistake, Tokens }
import ./values { tuple_text }

// `shown` limits the matches that a rejection lists for each query.
pub data Settings { keeps_going: Bool, shown: Size, traces: Bool }

pub type Ending = all_accepted | some_rejected

// `begun_at` is the offset of the `begin` of a batch that's still open. `is_skipping` says that a
// duplicate key has rejected that batch, so the rest of it is only read. `held` has the lines
// that a migration prints once it's saved.
unique type Session {
  engine: Engine,
  settings: Settings,
  begun_at: Size? = none,
  is_skipping: Bool = false,
  held: List<Text> = [],
}

// Stops at the first mistake, and by default at the first rejection. What was committed stays.
pub fn run(take engine: Engine, script: Str, settings: Settings) -> Ending {
  var session = Session { engine, settings }, input = Tokens(script), ending = Ending.all_accepted
  while not input.is_at_end() {
    at = input.here()
    statement = parser.statement(edit input)
    if misplacement(statement, session.is_in_batch()) is some(message) {
      fail Mistake { at, message }
    }

    if session.step(statement, at) is :rejected {
      if not settings.keeps_going { return :some_rejected }
      ending = :some_rejected
    }

    if session.is_in_batch() { continue }

    // If the run is stopped, its output has to say how far it got. The runtime reports lost output.
    _ = Stdout.flush()
    session.engine.compact_if_due()
  }

  // A script that was cut short mustn't commit half of a batch.
  if session.begun_at is some(at) {
    fail Mistake { at, message: "this batch has no `commit`, so none of it was saved" }
  }

  ending
}

fn print_lines(lines: [Text]) {
  for line in lines { Console.print(line) }
}

fn Session.is_in_batch(self) -> Bool { @begun_at is not none }

fn misplacement(statement: Statement, is_in_batch: Bool) -> Text? {
  match statement {
    :change(_) | :write(_) | :select(_) | :explain(_) | :show_schema => none
    :commit | :rollback => if is_in_batch { none } else { "no batch has begun" }
    :begin => if is_in_batch { "this can't be done inside a batch" } else { none }
  }
}

type Outcome = done | rejected

// Runs the statement, unless its batch has been rejected already, and prints any rejection.
fn Session.step(edit self, statement: Statement, at: Size) -> Outcome {
  // A duplicate key drops what its batch has written, and nothing more is run until that batch
  // ends.
  claim if Engine.write failed DuplicateKey(_) or Engine.migrate failed DuplicateKey(_) {
    Engine.commit never called
      and Engine.commit_migration never called
      and succeeds
      and result == :rejected
      and @engine.has_no_writes()
      and @is_skipping == (old self).is_in_batch()
  }

  claim if old @is_skipping {
    succeeds
      and Session.execute never called
      and identical(@engine, old @engine)
      and @is_skipping == (statement is not :commit | :rollback)
  }

  if @is_skipping {
    if statement is :commit | :rollback {
      @begun_at = none
      @is_skipping = false
    }

    return :done
  }

  @execute(statement, at) catch e {
    match e {
      Rejection(rejection) => for breach in rejection.breaches {
        print_lines(report.breach_lines(breach))
      }
      DuplicateKey(duplicate) => {
        print_lines(report.duplicate_lines(duplicate))
        @is_skipping = @is_in_batch()
      }
      else => fail e
    }

    return :rejected
  }

  :done
}

fn Session.execute(edit self, statement: Statement, at: Size) {
  match statement {
    :change(change) if @is_in_batch() => {
      @engine.migrate(change)
      @held.push(report.change_line(change))
    }
    :change(change) => {
      @engine.change_alone(change, @settings.shown)
      Console.print(report.change_line(change))
    }
    :select(select) => for row in @engine.select(select) { Console.print(tuple_text(row)) }
    :explain(name) => print_lines(describe.checks(@engine.database.rule(name)))
    :show_schema => {
      print_lines(@engine.database.tables.map(table => describe.definition(table.schema)))
      print_lines(@engine.database.rules.map(rule => copy rule.text))
    }
    :write(write) => {
      @engine.write(write)
      if not @is_in_batch() { @commit() }
    }
    :begin => {
      @begun_at = at
      @held.clear()
    }
    :commit => @commit()
    :rollback => {
      @begun_at = none
      @engine.rollback()
      Console.print("rolled back")
    }
  }
}

fn Session.commit(edit self) {
  @begun_at = none
  lines = @save_batch() catch Rejection(rejection) {
    @trace()
    fail rejection
  }

  @trace()
  print_lines(lines)
}

// Returns the lines that report it.
fn Session.save_batch(edit self) -> List<Text> {
  if not @engine.is_migrating() {
    return ["committed: {report.summary(@engine.commit(@settings.shown))}"]
  }

  @engine.commit_migration(@settings.shown)
  @held + ["committed: migration"]
}

fn Session.trace(self) {
  if @settings.traces { print_lines(@engine.last_work.map(report.work_line)) }
}
