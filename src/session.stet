// Runs a script against an open database, and prints what each statement did.
import ./batches { DuplicateKey }
import ./describe
import ./engine { Engine, Rejection }
import ./report
import ./stretches { End, Stretch }
import ./syntax { Statement }
import ./tokens { Mistake, Tokens }
import ./values { tuple_text }

// `shown` limits the matches that a rejection lists for each query.
pub data Settings { keeps_going: Bool, shown: Size, traces: Bool }

pub type Ending = all_accepted | some_rejected

// Where the script stands among its batches.
type Position =
  | outside
  | in_batch(held: List<Text>)  // These lines report a migration, once it's saved.
  | skipping                    // A duplicate key has rejected the batch, so its rest isn't run.

// Printing waits for a reader, who may be waiting for another run. So what came of a batch stays
// in `unprinted` until it's known whether this run still needs its turn.
unique type Session {
  engine: Engine,
  settings: Settings,
  position: Position = :outside,
  unprinted: List<Text> = [],
  ending: Ending = :all_accepted,
}

// Stops at the first mistake, and by default at the first rejection. What was committed stays.
pub fn run(take engine: Engine, script: Str, settings: Settings) -> Ending {
  var session = Session { engine, settings }
  rest = session.take_turn(script)

  session.engine.compact_if_due()
  session.engine.end_turn()

  end = session.run_stretch(rest)
  session.print_report()
  if end is :mistake(mistake) { fail mistake }
  session.ending
}

// Runs the script for as long as it may save something, and returns what's then left to run.
fn Session.take_turn(edit self, script: Str) -> Stretch {
  var input = Tokens(script)
  loop {
    stretch = stretches.next(edit input)
    if stretch.end is not :save { return stretch }

    // A checkpoint can take long, so the last batch is reported first.
    @print_report()
    @engine.compact_if_due()
    end = @run_stretch(stretch)
    if end is not :save { return Stretch { statements: [], end } }
  }
}

// Returns how the stretch ends, which a mistake or a rejection can change. The report of its last
// statement is left unprinted.
fn Session.run_stretch(edit self, take stretch: Stretch) -> End {
  Stretch { statements, end } = take stretch
  for statement in take statements {
    if @position is not :skipping { @print_report() }
    outcome = @step(statement) catch Mistake(mistake) {
      @engine.rollback()
      return :mistake(mistake)
    }

    if outcome is :rejected {
      @ending = :some_rejected
      if not @settings.keeps_going { return :end_of_script }
    }
  }

  end
}

// If the run is stopped, its output has to say how far it got. The runtime reports lost output.
fn Session.print_report(edit self) {
  print_lines(@unprinted)
  @unprinted.clear()
  _ = Stdout.flush()
}

fn print_lines(lines: [Text]) {
  for line in lines { Console.print(line) }
}

type Outcome = done | rejected

// Runs the statement, unless its batch has been rejected already, and reports any rejection.
fn Session.step(edit self, statement: Statement) -> Outcome {
  // A duplicate key drops what its batch has written, and nothing more is run until that batch
  // ends.
  claim if Engine.write failed DuplicateKey(_) or Engine.migrate failed DuplicateKey(_) {
    Engine.commit never called
      and Engine.commit_migration never called
      and succeeds
      and result == :rejected
      and @engine.has_no_writes()
      and (@position is :skipping) == ((old @position) is :in_batch(_))
  }

  claim if (old @position) is :skipping {
    succeeds
      and Session.execute never called
      and identical(@engine, old @engine)
      and (@position is :skipping) == (statement is not :commit | :rollback)
  }

  if @position is :skipping {
    if statement is :commit | :rollback { @position = :outside }
    return :done
  }

  @execute(statement) catch e {
    match e {
      Rejection(rejection) => for breach in rejection.breaches {
        @unprinted += report.breach_lines(breach)
      }
      DuplicateKey(duplicate) => {
        @unprinted += report.duplicate_lines(duplicate)
        if @position is :in_batch(_) { @position = :skipping }
      }
      else => fail e
    }

    return :rejected
  }

  :done
}

fn Session.execute(edit self, statement: Statement) {
  match statement {
    :revision(revision) => if edit @position is :in_batch(held) {
      @engine.migrate(revision)
      held.push(report.revision_line(revision))
    } else {
      @engine.revise_alone(revision, @settings.shown)
      @unprinted.push(report.revision_line(revision))
    }
    :select(select) => for row in @engine.select(select) { Console.print(tuple_text(row)) }
    :explain(name) => print_lines(describe.checks(@engine.database.rule(name)))
    :show_schema => {
      print_lines(@engine.database.tables.map(table => describe.definition(table.schema)))
      print_lines(@engine.database.rules.map(rule => copy rule.text))
    }
    :write(write) => {
      @engine.write(write)
      if @position is :outside { @commit() }
    }
    :begin => @position = :in_batch([])
    :commit => @commit()
    :rollback => {
      @position = :outside
      @engine.rollback()
      @unprinted.push("rolled back")
    }
  }
}

fn Session.commit(edit self) {
  ended = replace(edit @position, :outside)
  lines = @save_batch(if ended is :in_batch(held) { held } else { [] }) catch Rejection(rejection) {
    @trace()
    fail rejection
  }

  @trace()
  @unprinted += lines
}

// Returns the lines that report it.
fn Session.save_batch(edit self, held: [Text]) -> List<Text> {
  if not @engine.is_migrating() {
    return ["committed: {report.summary(@engine.commit(@settings.shown))}"]
  }

  @engine.commit_migration(@settings.shown)
  held + ["committed: migration"]
}

fn Session.trace(edit self) {
  if @settings.traces { @unprinted += @engine.last_work.map(report.work_line) }
}
