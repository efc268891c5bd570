// Adding and dropping columns, changing keys, and dropping tables.
import server/scenarios { CommandResult }
import /src/main {
  expect_mistake, expect_no_trace_of, keep_going, run, tiny, traced, with_database,
  with_empty_database, with_registrar, with_rooms,
}

test "an alteration that isn't allowed" with scenarios {
  with_rooms(() => {
    for (change, message) in [
      ("halls drop column id", "there's no table halls"),
      ("rooms drop column size", "rooms has no column size"),
      ("rooms drop column id", "id is in the key of rooms"),
      ("rooms add column id int default 0", "rooms already has a column id"),
      ("rooms add column open bool default 1", "open is bool, but its default is int"),
      ("rooms set primary key (id, size)", "rooms has no column size"),
      ("rooms set primary key (id, id)", "the column id is named twice"),
      ("rooms set primary key ()", "expected a name"),
      ("halls rename column id to code", "there's no table halls"),
      ("rooms rename column size to id", "rooms has no column size"),
      ("rooms rename column id to Capacity", "rooms already has a column capacity"),
      ("rooms rename column id to id", "rooms already has a column id"),
      ("halls rename to rooms", "there's no table halls"),
      ("rooms rename to Rooms", "there's already a table rooms"),
    ] {
      expect_mistake(run("alter table {change};"), "", message)
    }

    expect_no_trace_of(
      "update rooms set capacity = 1; alter table rooms add column open bool default true;"
        + "insert into rooms values (3, 30, false); alter table rooms drop column capacity;"
        + "alter table rooms set primary key (open, id); insert into rooms values (3, true);"
    )
  })
}

test "a rule follows its columns and tables as they move" with scenarios {
  with_empty_database(() => {
    script = """
      create table old (id int);
      create table rooms (note text, name text, capacity int, primary key (name));
      create table sections (id int, room text, size int, primary key (id));
      create rule fits as select * from rooms where exists (select * from sections where room = name and size > capacity);
      insert into rooms values ('damp', 'Attic', 2);
      drop table old;
      alter table rooms drop column note;
      insert into sections values (1, 'Attic', 2);
      begin;
      insert into rooms values ('Hall', 200);
      alter table sections add column capacity int default 999;
      commit;
      """
    stdout = """
      created table old
      created table rooms
      created table sections
      created rule fits
      committed: 1 inserted
      dropped table old
      altered table rooms
      committed: 1 inserted

      """
    expect_mistake(run(script), stdout, "fits")

    next_script = """
      show schema;
      select * from rooms;
      update rooms set capacity = 1;
      drop table sections;
      """
    next_stdout = """
      create table rooms (name text, capacity int, primary key (name));
      create table sections (id int, room text, size int, primary key (id));
      create rule fits as select * from rooms where exists (select * from sections where room = name and size > capacity);
      ('Attic', 2)
      rejected: fits has 1 violation
        - rooms (name = 'Attic', capacity = 1)
          exists (select * from sections where sections.room = rooms.name and sections.size > rooms.capacity) is true
            - sections (id = 1, room = 'Attic', size = 2)

      """
    expect_mistake(keep_going(next_script), next_stdout, "fits")
  })
}

test "neither an alteration nor filling a new column triggers a check" with scenarios {
  with_registrar(() => {
    script = """
      begin;
      delete from grades where student = 'Ann';
      insert into grades values ('Ann', 'Algebra', 92);
      alter table grades set primary key (score);
      alter table enrollments add column seat int default 0;
      update enrollments set seat = section + 10;
      alter table enrollments set primary key (seat, student);
      update enrollments set seat = seat + 1;
      commit;
      """
    expect traced(script)
      .starts_with("skipped prerequisite\nskipped room_size\nskipped credit_limit\naltered")
  })
}

test "a key can be changed, and a repeat is a duplicate key" with scenarios {
  with_empty_database(() => {
    script = """
      create table grades (student text, course text);
      insert into grades values ('Bo', 'Logic'), ('Bo', 'Algebra'), ('Ann', 'Algebra');
      alter table grades add column attempt int default 1;
      insert into grades values ('Bo', 'Logic', 2);
      begin;
      alter table grades set primary key (student, course, attempt);
      insert into grades values ('Bo', 'Logic', 2);
      commit;
      begin;
      delete from grades where student = 'Ann';
      alter table grades set primary key (attempt, student);
      drop table grades;
      commit;
      show schema;
      select * from grades;
      alter table grades drop column attempt;
      """
    stdout = """
      created table grades
      committed: 3 inserted
      altered table grades
      rejected: two rows of grades would have the key ('Bo', 'Logic')
        - grades (student = 'Bo', course = 'Logic', attempt = 1)
        - grades (student = 'Bo', course = 'Logic', attempt = 2)
      altered table grades
      committed: migration
      rejected: two rows of grades would have the key (1, 'Bo')
        - grades (student = 'Bo', course = 'Algebra', attempt = 1)
        - grades (student = 'Bo', course = 'Logic', attempt = 1)
      create table grades (student text, course text, attempt int, primary key (student, course, attempt));
      ('Ann', 'Algebra', 1)
      ('Bo', 'Algebra', 1)
      ('Bo', 'Logic', 1)
      ('Bo', 'Logic', 2)

      """
    expect_mistake(keep_going(script), stdout, "attempt")
  })
}

// Ann and Bo each have two grades, and Ann's differ only in their ids.
const retakes = """
  create table grades (id int, student text, score int, primary key (id));
  create table enrolled (student text);
  insert into grades values (1, 'Ann', 70), (2, 'Ann', 70), (3, 'Bo', 80), (4, 'Bo', 10);
  insert into enrolled values ('Ann'), ('Bo');
  create rule passed as select * from enrolled e
    where not exists (select * from grades g where g.student = e.student and score >= 60);
  create rule fair as select * from grades g
    where score > 75 and not exists (select * from enrolled e where e.student = g.student);
  """

test "an old rule is checked from rows that were deleted to make way for a new key" with scenarios {
  with_database(retakes, () => {
    rekey = "alter table grades set primary key (student); alter table grades drop column id;"
    stdout = """
      checked passed: 2 triggers, 2 suspects, 4 rows read
      skipped fair
      rejected: passed has 1 violation
        - enrolled e (student = 'Bo')
          exists (select * from grades g where g.student = e.student and g.score >= 60) is false

      """
    expect traced("begin; delete from grades where id = 2 or id = 3; {rekey} commit;") == stdout

    by_score = "delete from grades where id < 4; alter table grades set primary key (score);"
    expect run("begin; {by_score} commit;").stdout.starts_with("rejected: passed has 2 violations")

    tidy = "begin; delete from grades where id = 2 or id = 4; {rekey}"
    expect run("{tidy} delete from enrolled; commit;").stdout
      .starts_with("rejected: fair has 1 violation\n  - grades g (student = 'Bo', score = 80)\n")
    expect traced("{tidy} commit;")
      .starts_with("checked passed: 1 trigger, 1 suspect, 2 rows read\n")
    expect run("select * from grades;").stdout == "('Ann', 70)\n('Bo', 80)\n"
  })
}

test "old rows that a new key makes equal can still have been needed by a rule" with scenarios {
  with_empty_database(() => {
    script = """
      create table grades (id int, student text, score int, primary key (id));
      create table enrolled (student text);
      insert into grades values (1, 'Ann', 70), (2, 'Ann', 70), (3, 'Bo', 80), (4, 'Bo', 10);
      insert into enrolled values ('Ann'), ('Bo');
      create rule passed as select * from enrolled e where not exists (select * from grades g where g.student = e.student and g.score >= 60);
      begin;
      delete from grades where id < 4;
      alter table grades set primary key (student);
      alter table grades drop column id;
      commit;
      begin;
      delete from grades where id = 2 or id = 4;
      alter table grades set primary key (student);
      alter table grades drop column id;
      commit;
      select * from grades;
      """
    stdout = """
      created table grades
      created table enrolled
      committed: 4 inserted
      committed: 2 inserted
      created rule passed
      rejected: passed has 2 violations
        - enrolled e (student = 'Ann')
          exists (select * from grades g where g.student = e.student and g.score >= 60) is false
        - enrolled e (student = 'Bo')
          exists (select * from grades g where g.student = e.student and g.score >= 60) is false
      altered table grades
      altered table grades
      committed: migration
      ('Ann', 70)
      ('Bo', 80)

      """
    expect keep_going(script) == CommandResult { exit_code: 1, stdout }
  })
}

// Ann's two grades differ only in their ids.
const waived_grades = """
  create table grades (id int, student text, score int, primary key (id));
  create table waivers (student text, floor int);
  create table terms (name text);
  insert into grades values (1, 'Ann', 50), (2, 'Ann', 50), (3, 'Bo', 80), (4, 'Cy', 70);
  insert into waivers values ('Ann', 40);
  insert into terms values ('Fall');
  create rule excused as select * from grades g, terms t where g.score < 60
    and not exists (select * from waivers w where w.student = g.student and w.floor < g.score);
  create rule best as select * from terms t
    where not exists (select * from grades g where g.score > 75 or g.score = 50);
  create rule dated as select * from waivers where not exists (select * from terms);
  """

// Returns the trace of a migration that leaves Ann one grade, and then runs these statements.
fn trace_after_clash(rest: Str) -> Text {
  traced(
    "begin; delete from grades where id = 1; alter table grades set primary key (student);"
      + "alter table grades drop column id; {rest} commit;"
  )
}

test "a row that stays isn't taken for an equal one that's deleted" with scenarios {
  with_database(waived_grades, () => {
    expect trace_after_clash("delete from waivers;").starts_with(
      "checked excused: 1 trigger, 1 suspect, 4 rows read\n"
        + "checked best: 1 trigger, 1 suspect, 2 rows read\nskipped dated\n"
        + "rejected: excused has 1 violation\n  - grades g (student = 'Ann', score = 50)\n"
    )
  })
}

test "a table whose old rows clash is read in sorted order" with scenarios {
  with_database(waived_grades, () => {
    expect trace_after_clash("delete from grades where student = 'Ann';")
      .starts_with("skipped excused\nchecked best: 2 triggers, 1 suspect, 2 rows read\n")
  })
}

test "a clash doesn't disturb the checks of other tables" with scenarios {
  with_database(waived_grades, () => {
    expect trace_after_clash("drop rule best; delete from terms;").starts_with(
      "skipped excused\nchecked dated: 1 trigger, 1 suspect, 1 row read\n"
        + "rejected: dated has 1 violation\n"
    )
  })
}

test "a dropped table takes its rows and frees its name, and later tables keep theirs"
    with scenarios {
  with_database(
    "create table first (n int); create table second (n int); create table third (n int);",
    () => {
      script = """
        create rule small as select * from third where n > 9;
        insert into first values (1);
        drop table second;
        begin;
        insert into first values (2);
        insert into third values (3);
        drop table first;
        insert into third values (4);
        create table first (word text);
        commit;
        """
      expect traced(script).ends_with(
        "committed: 1 inserted\ndropped table second\nskipped small\n"
          + "dropped table first\ncreated table first\ncommitted: migration\n"
      )

      stdout = """
        create table third (n int, primary key (n));
        create table first (word text, primary key (word));
        create rule small as select * from third where n > 9;
        (3)
        (4)
        rejected: small has 1 violation
          - third (n = 10)

        """
      expect run(
        "show schema; select * from first; select * from third; insert into third values (10);"
      ) == CommandResult { exit_code: 1, stdout }
      expect run("drop table second;").stderr.contains("there's no table second")
    },
  )
}

test "a table can't be dropped while a rule names it" with scenarios {
  with_rooms(() => {
    listing = "create rule listing as select (select count(*) from rooms) where false;"
    expect run("{listing} {tiny} drop table rooms;").stderr.contains("the rule listing means")
    expect run("begin; drop rule listing; {listing} drop table rooms;").stderr
      .contains("the rule tiny means")
    expect run(
      "begin; drop rule tiny; drop rule listing; {tiny}\ndrop table rooms; drop rule tiny; commit;"
    )
      == CommandResult {
        exit_code: 2,
        stderr: "rules: line 2, column 12: this would change what the rule tiny means\n",
      }

    expect_no_trace_of(
      "delete from rooms where id = 1; drop rule tiny; drop rule listing; drop table rooms;"
        + "create table rooms (n int); insert into rooms values (7);"
    )
  })
}
