// How a batch that changes tables or rules is judged, reported and undone.
import server/scenarios { CommandResult, run_command }
import /src/main {
  expect_mistake, expect_no_trace_of, keep_going, run, tiny, traced, with_empty_database,
  with_rooms,
}

test "a migration's rules are judged on its final records, and its lines are held" with scenarios {
  with_rooms(() => {
    script = """
      {tiny}
      create rule huge as select * from rooms where capacity > 99;
      begin;
      create table exits (room int);
      create rule safe as select * from rooms where not exists (select * from exits where room = id);
      create rule passing as select * from rooms;
      update rooms set capacity = 100 where id = 1;
      update rooms set capacity = 6 where id = 2;
      insert into exits select id from rooms;
      drop rule huge;
      drop rule passing;
      select count(*) from exits;
      commit;
      """
    stdout = """
      created rule tiny
      created rule huge
      (2)
      skipped tiny
      checked safe in full
      created table exits
      created rule safe
      created rule passing
      dropped rule huge
      dropped rule passing
      committed: migration

      """
    expect traced(script) == stdout
    expect run("select * from rooms, exits where room = id;").stdout == "(1, 100, 1)\n(2, 6, 2)\n"
    expect traced("delete from exits where room = 1;")
      .starts_with("skipped tiny\nchecked safe: 1 trigger, 1 suspect, 1 row read\nrejected: safe")
  })
}

test "a migration that isn't saved leaves the tables and rules as they were" with scenarios {
  with_rooms(() => {
    expect run("{tiny} create rule huge as select * from rooms where capacity > 99;").exit_code == 0
    expect_no_trace_of(
      "delete from rooms where id = 1; drop rule tiny; {tiny} create table t (n int);"
        + "insert into t values (1); insert into rooms values (3, 30);"
    )
  })
}

test "one migration adds a column, copies rows and replaces a rule" with scenarios {
  with_empty_database(() => {
    script = """
      create table sections (id int, course text, room text, primary key (id));
      create rule clash as select * from sections a join sections b on a.room = b.room where a.id < b.id;
      insert into sections values (1, 'Algebra', 'Hall'), (2, 'Calculus', 'Attic');
      begin;
      alter table sections add column term text default 'Fall';
      insert into sections select id + 100, course, room, 'Spring' from sections;
      drop rule clash;
      create rule clash as select * from sections a join sections b on a.room = b.room and a.term = b.term where a.id < b.id;
      select count(*) from sections;
      commit;
      """
    stdout = """
      created table sections
      created rule clash
      committed: 2 inserted
      (4)
      altered table sections
      dropped rule clash
      created rule clash
      committed: migration

      """
    expect run(script) == CommandResult { stdout }

    next_script = """
      show schema;
      update sections set term = 'Fall' where id = 101;
      select * from sections;
      insert into sections values (3, 'Logic', 'Annex');
      """
    next_stdout = """
      create table sections (id int, course text, room text, term text, primary key (id));
      create rule clash as select * from sections a join sections b on a.room = b.room and a.term = b.term where a.id < b.id;
      rejected: clash has 1 violation
        - sections a (id = 1, course = 'Algebra', room = 'Hall', term = 'Fall')
          sections b (id = 101, course = 'Algebra', room = 'Hall', term = 'Fall')
      (1, 'Algebra', 'Hall', 'Fall')
      (2, 'Calculus', 'Attic', 'Fall')
      (101, 'Algebra', 'Hall', 'Spring')
      (102, 'Calculus', 'Attic', 'Spring')

      """
    expect_mistake(keep_going(next_script), next_stdout, "sections")
  })
}

test "old and new rules reject a migration alike, and only new ones are run in full"
    with scenarios {
  with_empty_database(() => {
    script = """
      create table rooms (name text, capacity int, primary key (name));
      insert into rooms values ('Attic', 2), ('Hall', 200);
      create rule small as select * from rooms r where r.capacity < 1;
      create rule large as select * from rooms r where r.capacity > 500;
      begin;
      drop rule small;
      create rule small as select * from rooms r where r.capacity < 5;
      update rooms set capacity = 600 where name = 'Hall';
      alter table rooms add column open bool default true;
      create table notes (line text);
      commit;
      begin;
      drop rule small;
      drop rule large;
      drop table rooms;
      create table rooms (id int);
      show schema;
      rollback;
      show schema;
      select * from rooms;
      update rooms set capacity = 0 where name = 'Attic';
      """
    stdout = """
      created table rooms
      committed: 2 inserted
      created rule small
      created rule large
      rejected: large has 1 violation
        - rooms r (name = 'Hall', capacity = 600, open = true)
      rejected: small has 1 violation
        - rooms r (name = 'Attic', capacity = 2, open = true)
      create table rooms (id int, primary key (id));
      rolled back
      create table rooms (name text, capacity int, primary key (name));
      create rule small as select * from rooms r where r.capacity < 1;
      create rule large as select * from rooms r where r.capacity > 500;
      ('Attic', 2)
      ('Hall', 200)
      rejected: small has 1 violation
        - rooms r (name = 'Attic', capacity = 0)

      """
    expect keep_going(script) == CommandResult { exit_code: 1, stdout }

    next_script = """
      begin;
      alter table rooms add column exits int default 0;
      create rule safe as select * from rooms r where r.exits < 1;
      update rooms set exits = 2;
      commit;
      alter table rooms add column default text default 'it''s';
      select * from rooms;
      """
    next_stdout = """
      skipped small
      skipped large
      checked safe in full
      altered table rooms
      created rule safe
      committed: migration
      altered table rooms
      ('Attic', 2, 2, 'it''s')
      ('Hall', 200, 2, 'it''s')

      """
    expect run_command("db --trace", input: next_script) == CommandResult { stdout: next_stdout }
  })
}
