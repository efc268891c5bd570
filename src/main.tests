// The command's tests run the real main on a simulated machine. This file has the helpers that they
// share, and then the tests of reading a script. Each other subject has a file in command/.
import server/scenarios { CommandResult, run_command, write_file }

pub fn run(script: Str) -> CommandResult { run_command("db", input: script) }

pub fn keep_going(script: Str) -> CommandResult { run_command("db --keep-going", input: script) }

pub fn traced(script: Str) -> Text { run_command("db --trace", input: script).stdout }

pub fn expect_mistake(outcome: CommandResult, stdout: Str, message: Str) {
  expect (outcome.exit_code, outcome.stdout) == (2, stdout)
  expect outcome.stderr.contains(message)
}

// Runs a scene on the database that a script makes.
pub fn with_database(script: Str, scene: fn()) {
  scenarios.run(main, autostart: false, () => {
    expect run(script).exit_code == 0
    scene()
  })
}

// Its log is there already, so the scene's first run has no notice about that.
pub fn with_empty_database(scene: fn()) { with_database("", scene) }

// The log says when it starts afresh, which shows up a mistyped folder.
const new_log_notice = "journal: log wasn't in db, so a new empty one was created there\n"

// Runs a scene on a database that has two rooms.
pub fn with_rooms(scene: fn()) {
  scenarios.run(main, autostart: false, () => {
    expect run("create table rooms (id int, capacity int, primary key (id));")
      == CommandResult { stdout: "created table rooms\n", stderr: new_log_notice }
    expect run("insert into rooms values (1, 10), (2, 20);").stdout == "committed: 2 inserted\n"
    scene()
  })
}

pub fn rooms() -> Text { run("select * from rooms;").stdout }

pub fn with_sections(scene: fn()) {
  with_database(
    "create table sections (id int, room int, teacher int, slot int, primary key (id));",
    scene,
  )
}

const registrar: Str = embed "../examples/registrar.sql"

pub fn with_registrar(scene: fn()) { with_database(registrar, scene) }

pub fn enrolled() -> Text {
  run("select student from enrollments;").stdout.replace("\n", "")
}

pub const tiny = "create rule tiny as select * from rooms where capacity < 5;"
pub const everything = "show schema; select * from rooms;"

// Runs a migration's first statements, and then each way for it to come to nothing.
pub fn expect_no_trace_of(start: Str) {
  before = run(everything).stdout
  for (ending, exit_code) in [
    ("rollback;", 0),
    ("create rule broken as select * where true; commit;", 1),
    ("create table twice (n int); insert into twice values (1), (1); commit;", 1),
    ("drop rule unknown; commit;", 2),
    ("", 2),
  ] {
    // The empty batch would show any line that was still held.
    outcome = keep_going(
      "begin; {start} {ending} {if exit_code == 2 { "" } else { "begin; commit; {everything}" }}"
    )
    expect outcome.exit_code == exit_code
    expect ["created", "altered", "dropped"].all(word => not outcome.stdout.contains(word))
    expect exit_code == 2 or outcome.stdout.ends_with("committed: no changes\n{before}")
    expect run(everything).stdout == before
  }
}

// A table that's gone ends this script, so the two that tests drop come last.
const state_script = """
  show schema; select * from rooms; select * from sections; select * from grades;
  select * from enrollments; select * from prerequisites; select * from notes;
  """

// Runs a scene on the registrar's database and an empty table of notes, after a run for each of
// these scripts. The command "db state.sql" prints all that the database holds.
pub fn with_history(program: concurrent fn() -> u8, scripts: [Text], scene: fn()) {
  scenarios.run(program, autostart: false, files: [("state.sql", state_script)], () => {
    expect run("{registrar} create table notes (body text);").exit_code == 0
    for script in scripts { expect run(script).exit_code == 0 }
    scene()
  })
}

// Other files can't name `main` itself.
pub fn usual_main() -> u8 { main() }

// A checkpoint is then due whenever the log has doubled.
pub fn main_with_early_checkpoints() -> u8 { main_with(Thresholds { checkpoint_bytes: 1 }) }

pub fn main_with_little_to_spare() -> u8 { main_with(Thresholds { spare_bytes: 1000 }) }

test "statements that are out of place" with scenarios {
  with_rooms(() => {
    expect run("commit;").stderr == "rules: line 1, column 1: no batch has begun\n"
    expect run("begin; begin;").stderr.contains("can't be done inside a batch")
    expect run("create table rooms (a int);").stderr.contains("there's already a table rooms")
  })
}

test "a script or a database that can't be read" with scenarios {
  scenarios.run(main, autostart: false, files: [("one.sql", "select 1;")], () => {
    expect run_command("db one.sql") == CommandResult { stdout: "(1)\n" }
    expect run_command("db x")
      == CommandResult { exit_code: 2, stderr: "rules: \"x\": no such file or folder\n" }
    expect run_command("db", input: [0xff]).exit_code == 2

    in_a_file = run_command("one.sql", input: "select 1;")
    expect (in_a_file.exit_code, in_a_file.stdout) == (3, "")
    expect in_a_file.stderr.contains("can't open the database")
  })
}

const mark = "\u{feff}"

test "a byte-order mark is ignored at the start of a file, and kept inside a text" with scenarios {
  with_rooms(() => {
    write_file("marked.sql", "{mark}select 1;\r\nselect '{mark}a' = 'a';\r\n")
    expect run_command("db marked.sql") == CommandResult { stdout: "(1)\n(false)\n" }
  })
}

test "only one mark is ignored, and it takes up no column" with scenarios {
  with_rooms(() => {
    for script in ["", "-- note\nselect 1;", "select x;"] {
      expect run("{mark}{script}") == run(script)
    }

    for script in ["{mark}{mark}select 1;", " {mark}select 1;", "select 1;{mark}select 2;"] {
      expect run(script).stderr.contains("expected a statement")
    }
  })
}
