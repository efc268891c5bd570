// The log, through crashes, checkpoints, giving back space, and runs at the same time.
import server/scenarios {
  CommandResult, check_all_or_nothing, check_concurrent, power_loss, read_file_bytes, run_command,
  write_file,
}
import /src/main {
  main_with_early_checkpoints, main_with_little_to_spare, run, usual_main, with_history,
  with_registrar,
}

// Each of these is fine alone, and several pairs of them can't both be accepted.
table Action   | script: Str {
  take_seat    | "begin; delete from enrollments where student = 'Bo'; insert into enrollments values ('Cy', 2, false); commit;"
  remove_grade | "delete from grades where student = 'Cy';"
  add_rule     | "create rule few as select * where (select count(*) from grades) < 3;"
  drop_rule    | "drop rule prerequisite;"
  add_table    | "create table staff (name text);"
  add_column   | "alter table grades add column term text default 'Fall';"
  rename       | "begin; alter table prerequisites rename to needs; alter table rooms rename column capacity to seats; commit;"
  migrate      | "begin; drop rule prerequisite; drop table prerequisites; delete from enrollments where student = 'Di'; alter table grades set primary key (student); create table staff (name text); create rule few as select * where (select count(*) from staff) > 3; commit;"
}

test "a kill, a power cut or a failing disk leaves the old state or the new one" with scenarios {
  set_time_limit(300s)
  action = each(Action.all)
  with_history(usual_main, [], () => {
    check_all_or_nothing("db", input: action.script, reads: ["db state.sql"])
  })
}

test "two runs at once act as if one came after the other" with scenarios {
  set_time_limit(120s)
  other = each(Action.all)
  with_history(usual_main, [], () => {
    check_concurrent(
      "db",
      "db",
      reads: ["db state.sql"],
      first_input: Action.take_seat.script,
      second_input: other.script,
    )
  })
}

test "a log that's damaged in the middle is refused" with scenarios {
  with_registrar(() => {
    expect run("update rooms set capacity = 3;").exit_code == 0
    for file in ["db/log.0", "db/log.1"] {
      var log = read_file_bytes(file) else continue
      log[log.find_bytes("Calculus") else continue] = 'K'
      write_file(file, log)
    }

    expect run("select * from rooms;") is CommandResult { exit_code: 3, stdout: "", .. }
  })
}

fn log_has(text: Str) -> Bool {
  ["db/log.0", "db/log.1"].any(file => read_file_bytes(file) is some(log) and log.contains(text))
}

// The run had three batches, each of which gave the Hall a seat.
fn expect_added_seats(outcome: CommandResult) {
  // A batch may have been saved just before a fault stopped it from being reported.
  reported = outcome.stdout.count("committed: ")
  saved = run("select capacity - 200 from rooms where name = 'Hall';").stdout
  expect saved == "({reported})\n" or (outcome.exit_code != 0 and saved == "({reported + 1})\n")
  expect outcome.exit_code != 0 or reported == 3
  expect run("update rooms set capacity = 1;").stdout.starts_with("rejected: room_size")
}

// A batch that's longer than the rest of the database, so that a checkpoint follows it.
fn long_batch(round: Int) -> Text { "update notes set body = '{"x".repeat(4000 << round)}';" }

// Each round makes a checkpoint, and the log's two files take turns, so 0 and 1 rounds try both.
// The log is left with a stale note, which only another checkpoint removes.
fn after_checkpoints(rounds: Size) -> List<Text> {
  ["drop rule prerequisite; insert into notes values ('');"]
    + List.filled_by(rounds, long_batch)
    + ["update notes set body = 'stale'; update notes set body = '';"]
}

test "a checkpoint keeps every table, row and rule, and nothing that's gone" with scenarios {
  round = each(0, 1)
  with_history(main_with_early_checkpoints, after_checkpoints(round), () => {
    expect log_has("stale")
    before = run_command("db state.sql")
    expect run("{long_batch(round)} update notes set body = '';").exit_code == 0
    expect not log_has("stale")
    expect run_command("db state.sql") == before
  })
}

test "a fault during a checkpoint leaves the old state or the new one" with scenarios {
  set_time_limit(120s)
  round = each(0, 1)
  with_history(main_with_early_checkpoints, after_checkpoints(round), () => {
    expect log_has("stale")
    check_all_or_nothing("db", input: long_batch(round), reads: ["db state.sql"])
  })
}

test "whatever fails around a checkpoint, no batch that was reported as committed is lost"
    with scenarios {
  set_time_limit(120s)
  round = each(0, 1)
  with_history(main_with_early_checkpoints, after_checkpoints(round), () => {
    expect log_has("stale")

    // The Hall gains a seat with each of three batches, and the second makes a checkpoint.
    add_seat = "update rooms set capacity = capacity + 1 where name = 'Hall';"
    outcome =
      simulate(() => run("{add_seat} begin; {add_seat} {long_batch(round)} commit; {add_seat}"))
    power_loss()
    expect_added_seats(outcome)
  })
}

const removals: List<Text> = ["drop table notes;", "delete from notes;"]

// Leaves most of the database in one stale note. Each round gives back the space of an earlier one,
// and the log's two files take turns, so 0 and 1 rounds try both.
fn bulky_notes(rounds: Size) -> List<Text> {
  fill = "insert into notes values ('{"stale".repeat(4000)}');"
  List.filled(rounds, "{fill} drop table notes; create table notes (body text);") + [fill]
}

test "a run gives back the space of what it removed, however it ends" with scenarios {
  removal = removals[each(0, 1)]
  (rest, exit_code) = each(
    ("", 0),
    ("delete from grades;", 1),
    ("oops;", 2),
    ("begin; delete from grades; select x; commit;", 2),
  )
  with_history(main_with_little_to_spare, bulky_notes(each(0, 1)), () => {
    expect log_has("stale")
    before = run("select * from grades; explain room_size;")
    expect run(removal + rest).exit_code == exit_code
    expect not log_has("stale")

    // With this file, a log that had lost its end would be refused.
    expect read_file_bytes("db/log.end") is none
    expect run("select * from grades; explain room_size;") == before
  })
}

test "a fault while space is given back leaves the old state or the new one" with scenarios {
  set_time_limit(300s)
  removal = removals[each(0, 1)]
  with_history(main_with_little_to_spare, bulky_notes(each(0, 1)), () => {
    expect log_has("stale")
    check_all_or_nothing("db", input: removal, reads: ["db state.sql"])
  })
}

test "whatever fails while space is given back, no committed batch is lost" with scenarios {
  set_time_limit(120s)
  with_history(main_with_little_to_spare, bulky_notes(each(0, 1)), () => {
    expect log_has("stale")
    add_seat = "update rooms set capacity = capacity + 1 where name = 'Hall';"
    outcome =
      simulate(() => run("{add_seat} begin; {add_seat} delete from notes; commit; {add_seat}"))
    power_loss()
    expect read_file_bytes("db/log.end") is none
    expect_added_seats(outcome)

    // A later run finishes the job.
    expect log_has("stale") == (run("select count(*) from notes;").stdout == "(1)\n")
  })
}

test "a run that gives space back takes its turn like any other" with scenarios {
  set_time_limit(120s)
  with_history(main_with_little_to_spare, bulky_notes(0), () => {
    expect log_has("stale")
    check_concurrent(
      "db",
      "db",
      reads: ["db state.sql"],
      first_input: "delete from notes; select count(*) from grades;",
      second_input: each(Action.remove_grade.script, "select count(*) from notes;"),
    )
  })
}
