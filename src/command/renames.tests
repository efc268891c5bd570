// Renaming tables and columns, and how rules follow that.
import server/scenarios { CommandResult, run_command }
import /src/main {
  everything, expect_mistake, expect_no_trace_of, keep_going, run, tiny, traced, with_database,
  with_empty_database, with_rooms,
}

const rooms_and_sections = """
  create table rooms (name text, capacity int, primary key (name));
  create table sections (id int, room text, size int, primary key (id));
  create rule fits as select * from sections s join rooms r on r.name = s.room where s.size > r.capacity;
  insert into rooms values ('Attic', 2), ('Hall', 200);
  insert into sections values (1, 'Attic', 2);
  """

test "a column can be renamed, and rules follow it" with scenarios {
  with_database(rooms_and_sections, () => {
    script = """
      alter table rooms rename column capacity to seats;
      show schema;
      select name, seats from rooms;
      update rooms set seats = 1 where name = 'Attic';
      """
    stdout = """
      altered table rooms
      create table rooms (name text, seats int, primary key (name));
      create table sections (id int, room text, size int, primary key (id));
      create rule fits as select * from sections s join rooms r on r.name = s.room where s.size > r.seats;
      ('Attic', 2)
      ('Hall', 200)
      rejected: fits has 1 violation
        - sections s (id = 1, room = 'Attic', size = 2)
          rooms r (name = 'Attic', seats = 1)

      """
    expect run(script) == CommandResult { exit_code: 1, stdout }
  })
}

test "rules keep their order through renames, and aren't checked for them" with scenarios {
  with_rooms(() => {
    script = """
      create rule first as select * from rooms where id < 0;
      create rule gone as select * from rooms where capacity = 7;
      {tiny}
      create rule last as select * from rooms where id > 9;
      begin;
      create rule huge as select * from rooms where capacity > 99;
      alter table rooms rename column capacity to seats;
      drop rule gone;
      alter table rooms add column capacity int default 0;
      commit;
      """
    expect traced(script).contains(
      "skipped first\nskipped tiny\nskipped last\nchecked huge in full\ncreated rule huge\n"
    )

    stdout = """
      create table rooms (id int, seats int, capacity int, primary key (id));
      create rule first as select * from rooms where id < 0;
      create rule tiny as select * from rooms where seats < 5;
      create rule last as select * from rooms where id > 9;
      create rule huge as select * from rooms where seats > 99;
      (1, 10, 0)
      (2, 20, 0)

      """
    expect run(everything) == CommandResult { stdout }
    expect_no_trace_of(
      "delete from rooms where id = 1; alter table rooms rename column id to code;"
        + "update rooms set code = 3;"
    )
  })
}

test "a rename that would change what a rule means is a mistake" with scenarios {
  with_database(rooms_and_sections, () => {
    rule = "create rule known as select * from sections where not exists (select * from rooms r where name = room and sections.id > 0);"
    expect run(rule).exit_code == 0
    before = run(everything)
    for change in [
      "rooms rename column capacity to room",
      "sections rename column room to name",
      "sections rename to r",
    ] {
      expect_mistake(
        run("alter table {change};"),
        "",
        "this would change what the rule known means",
      )
      expect run(everything) == before
    }
  })
}

// Runs a scene after rooms (name, capacity) has become halls (code, seats).
fn with_halls(scene: fn()) {
  with_database("{rooms_and_sections} alter table rooms rename column capacity to seats;", () => {
    script = """
      alter table rooms rename to halls;
      alter table halls rename column name to code;
      create table rooms (number int);
      explain fits;
      insert into halls values ('Hall', 5);
      """
    stdout = """
      altered table rooms
      altered table halls
      created table rooms
      on sections s: an insert, or an update that changes s.room or raises s.size
        look up halls r by code = s.room
      on halls r: an insert, or an update that changes r.code or lowers r.seats
        look up sections s by room = r.code
      then test each suspect
      rejected: two rows of halls would have the key ('Hall')
        - halls (code = 'Hall', seats = 200)
        - halls (code = 'Hall', seats = 5)

      """
    expect run_command("db --trace", input: script) == CommandResult { exit_code: 1, stdout }
    scene()
  })
}

test "a table can be renamed, and a rename is undone or saved with its batch" with scenarios {
  with_halls(() => {
    script = """
      begin;
      insert into sections values (2, 'Hall', 201);
      alter table sections rename to classes;
      alter table classes rename column size to students;
      commit;
      begin;
      alter table halls rename column seats to chairs;
      select chairs from halls;
      rollback;
      show schema;
      """
    stdout = """
      rejected: fits has 1 violation
        - classes s (id = 2, room = 'Hall', students = 201)
          halls r (code = 'Hall', seats = 200)
      (2)
      (200)
      rolled back
      create table halls (code text, seats int, primary key (code));
      create table sections (id int, room text, size int, primary key (id));
      create table rooms (number int, primary key (number));
      create rule fits as select * from sections s join halls r on r.code = s.room where s.size > r.seats;

      """
    expect keep_going(script) == CommandResult { exit_code: 1, stdout }

    next_script = """
      begin;
      alter table sections rename column size to students;
      update sections set students = 1;
      alter table sections rename to classes;
      commit;
      select * from classes;
      select * from sections;
      """
    next_stdout = """
      skipped fits
      altered table sections
      altered table sections
      committed: migration
      (1, 'Attic', 1)

      """
    expect_mistake(run_command("db --trace", input: next_script), next_stdout, "sections")
  })
}

test "a rule keeps all of its text but the new names" with scenarios {
  with_empty_database(() => {
    script = """
      create table rooms (name text, capacity int, primary key (name));
      create table sections (id int, name text, room text, primary key (id));
      create rule known_room as SELECT * FROM sections  -- rooms go by name
        WHERE name <> 'rooms' and not exists (select name from Rooms where ROOMS.Name = room);
      alter table rooms rename column NAME to Code;
      alter table ROOMS rename to Halls;
      show schema;
      insert into sections values (1, 'Algebra', 'Attic');
      """
    stdout = """
      created table rooms
      created table sections
      created rule known_room
      altered table rooms
      altered table rooms
      create table halls (code text, capacity int, primary key (code));
      create table sections (id int, name text, room text, primary key (id));
      create rule known_room as SELECT * FROM sections  -- rooms go by name
        WHERE name <> 'rooms' and not exists (select code from halls where halls.code = room);
      rejected: known_room has 1 violation
        - sections (id = 1, name = 'Algebra', room = 'Attic')
          exists (select * from halls where halls.code = sections.room) is false

      """
    expect run(script) == CommandResult { exit_code: 1, stdout }
  })
}

test "a rename reserves no word, and can't take a name that's in use" with scenarios {
  with_empty_database(() => {
    script = """
      create table rename (column int, b int);
      insert into rename values (1, 2);
      alter table rename rename column column to to;
      alter table rename rename to column;
      select to, b from column;
      alter table column rename column to to b;
      """
    stdout = """
      created table rename
      committed: 1 inserted
      altered table rename
      altered table rename
      (1, 2)

      """
    expect_mistake(run(script), stdout, "column already has a column b")

    next_script = """
      create table grades (student text, score int);
      show schema;
      alter table column rename to grades;
      """
    next_stdout = """
      created table grades
      create table column (to int, b int, primary key (to, b));
      create table grades (student text, score int, primary key (student, score));

      """
    expect_mistake(run(next_script), next_stdout, "grades")
  })
}

test "tables and columns can trade names, and rules stay with the records" with scenarios {
  with_database("create table a (x int, y int); create table b (x int, y int);", () => {
    script = """
      create rule r as select * from a, b where a.x > b.y and a.y = 2;
      insert into a values (1, 2);
      insert into b values (3, 4);
      begin;
      alter table a rename to c; alter table b rename to a; alter table c rename to b;
      alter table b rename column x to z;
      alter table b rename column y to x;
      alter table b rename column z to y;
      commit;
      """
    expect run(script).exit_code == 0

    stdout = """
      create table b (y int, x int, primary key (y, x));
      create table a (x int, y int, primary key (x, y));
      create rule r as select * from b, a where b.y > a.y and b.x = 2;
      rejected: r has 1 violation
        - b (y = 5, x = 2)
          a (x = 3, y = 4)

      """
    expect run("show schema; update b set y = 5;") == CommandResult { exit_code: 1, stdout }
  })
}
