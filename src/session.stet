// Runs a script against an open database, and prints what each statement did.
import ./engine { Engine }
import ./parser
import ./report
import ./syntax { Statement }
import ./tokens { Mistake, Tokens }
import ./values { tuple_text }

// `begun_at` is the offset of the `begin` of a batch that's still open.
unique type Session { engine: Engine, begun_at: Size? = none }

// Stops at the first mistake. What was committed before it stays.
pub fn run(take engine: Engine, script: Str) {
  var session = Session { engine }, input = Tokens(script)
  while not input.is_at_end() {
    at = input.here()
    statement = parser.statement(edit input)
    if misplacement(statement, session.is_in_batch()) is some(message) {
      fail Mistake { at, message }
    }

    session.execute(statement, at)
    if not session.is_in_batch() { session.engine.compact_if_due() }
  }

  // A script that was cut short mustn't commit half of a batch.
  if session.begun_at is some(at) {
    fail Mistake { at, message: "this batch has no `commit`, so none of it was saved" }
  }
}

fn Session.is_in_batch(self) -> Bool { @begun_at is not none }

fn misplacement(statement: Statement, is_in_batch: Bool) -> Text? {
  match statement {
    :write(_) | :select(_) => none
    :commit | :rollback => if is_in_batch { none } else { "no batch has begun" }
    :begin | :create_table(_) | :create_rule(_) | :drop_rule(_) => {
      if is_in_batch { "this can't be done inside a batch" } else { none }
    }
  }
}

fn Session.execute(edit self, statement: Statement, at: Size) {
  match statement {
    :create_table(definition) => {
      @engine.create_table(definition)
      Console.print("created table {definition.name.text}")
    }
    :create_rule(_) | :drop_rule(_) => fail Mistake { at, message: "rules aren't supported yet" }
    :select(select) => for row in @engine.select(select) { Console.print(tuple_text(row)) }
    :write(write) => {
      @engine.write(write)
      if not @is_in_batch() { @commit() }
    }
    :begin => @begun_at = at
    :commit => @commit()
    :rollback => {
      @begun_at = none
      @engine.rollback()
      Console.print("rolled back")
    }
  }
}

fn Session.commit(edit self) {
  @begun_at = none
  Console.print("committed: {report.summary(@engine.commit())}")
}
