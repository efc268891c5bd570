// A script is read as far as the next statement that may save something, before any of that is run.
// So a run always knows whether it still needs its turn, and no statement is parsed twice.
import ./parser
import ./syntax { Statement }
import ./tokens { Mistake, Tokens }

// A stretch begins outside any batch.
pub data Stretch { statements: List<Statement>, end: End }

// With `save`, the last statement may save something. No other statement of any stretch can, since
// a batch saves nothing until its `commit`.
pub type End = save | end_of_script | mistake(Mistake)

pub fn next(edit input: Tokens) -> Stretch {
  var statements = List<Statement>()
  end = read_into(edit statements, edit input) catch Mistake(mistake) { End.mistake(mistake) }
  Stretch { statements, end }
}

fn read_into(edit statements: List<Statement>, edit input: Tokens) -> End {
  var begun_at: Size? = none, has_written = false
  while not input.is_at_end() {
    at = input.here()
    statement = parser.statement(edit input)
    if misplacement(statement, begun_at is not none) is some(message) {
      fail Mistake { at, message }
    }

    match statement {
      :revision(_) | :write(_) => has_written = true
      :begin => begun_at = at
      :commit => begun_at = none
      :rollback => {
        begun_at = none
        has_written = false
      }
      :select(_) | :explain(_) | :show_schema => {}
    }

    statements.push(statement)
    if has_written and begun_at is none { return :save }
  }

  // A script that was cut short mustn't commit half of a batch.
  if begun_at is some(at) {
    fail Mistake { at, message: "this batch has no `commit`, so none of it was saved" }
  }

  :end_of_script
}

fn misplacement(statement: Statement, is_in_batch: Bool) -> Text? {
  match statement {
    :revision(_) | :write(_) | :select(_) | :explain(_) | :show_schema => none
    :commit | :rollback => if is_in_batch { none } else { "no batch has begun" }
    :begin => if is_in_batch { "this can't be done inside a batch" } else { none }
  }
}
