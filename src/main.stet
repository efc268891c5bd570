// rules DATABASE [SCRIPT]
import cli
import error
import io
import scan
import system
import ./engine { Engine }
import ./session
import ./store { Store, Thresholds }
import ./tokens { Mistake }

// The engine's claims about what it saves can't be bypassed.
claim never uses Store.save except [
  Engine.commit,
  Engine.commit_migration,
  Engine.create_table,
  Engine.create_rule,
  Engine.drop_rule,
]

const exit_rejected: u8 = 1
const exit_mistake: u8 = 2
const exit_storage: u8 = 3

const byte_order_mark = "\u{feff}"

// Runs a script against a database whose rules span tables.
data Options {
  database: cli.File,  // the database's folder, which is created if it's missing
  script: cli.File?,   // the statements to run, or else standard input
  keep_going: Bool,    // go on after a batch or a rule is rejected
  trace: Bool,         // say which rules each batch checks, and which it skips
  show: Size = 10,     // how many matches of each query a rejection lists
}

Options is cli.Cli {
  database as "DATABASE", script as "SCRIPT", show as "--show N"
}

fn stop(exit_code: u8, message: Str) -> u8 {
  io.report(exit_code, "rules: {system.unquoted_line(message)}")
}

fn main() -> u8 { main_with(Thresholds {}) }

fn main_with(thresholds: Thresholds) -> u8 {
  options = cli.read<Options>("rules") catch e { return cli.report(e) }

  // The script is read before the database is locked, so that a slow pipe holds nobody up.
  input = io.reader_or_stdin(options.script?.path()).read_all() catch e {
    return stop(exit_mistake, "{e}")
  }

  text = input.utf8() else return stop(exit_mistake, "the script isn't UTF-8")
  script = text.trim_prefix(byte_order_mark)

  opened = engine.open(options.database.path(), thresholds) catch e {
    return stop(exit_storage, "can't open the database: {e}")
  }

  settings = session.Settings {
    keeps_going: options.keep_going,
    shown: options.show,
    traces: options.trace,
  }

  ending = session.run(opened, script, settings) catch e {
    return match e {
      Mistake(mistake) => {
        place = scan.position(script, mistake.at)
        stop(exit_mistake, "line {place.line}, column {place.column}: {mistake.message}")
      }
      error.Error(failure) => {
        fate = if failure.had_no_effect() { "wasn't saved" } else { "may or may not be saved" }
        stop(exit_storage, "the last change {fate}: {failure}")
      }
    }
  }

  if ending == :all_accepted { 0 } else { exit_rejected }
}
