// What one run leaves for the next, however it ends.
import server/scenarios { CommandResult, run_command }
import /src/main { expect_mistake, keep_going, run, with_empty_database }

test "each run starts from what the last one committed before its rejection or mistake"
    with scenarios {
  with_empty_database(() => {
    first_script = """
      create table rooms (name text, capacity int, primary key (name));
      create table sections (id int, room text, size int, primary key (id));
      insert into rooms values ('Attic', 10), ('Hall', 200);
      insert into sections values (1, 'Attic', 8), (2, 'Attic', 9), (3, 'Hall', 150);
      create rule fits as select * from sections s join rooms r on r.name = s.room where s.size > r.capacity;
      create rule known as select * from sections s where not exists (select * from rooms r where r.name = s.room);
      update rooms set capacity = 12 where name = 'Attic';
      update rooms set capacity = 9 where name = 'Attic';
      begin;
      delete from rooms where name = 'Hall';
      insert into rooms values ('Hall', 300);
      commit;
      begin;
      insert into sections values (4, 'Cellar', 1);
      delete from sections where id = 4;
      commit;
      delete from rooms where name = 'Hall';
      """
    first_stdout = """
      created table rooms
      created table sections
      committed: 2 inserted
      committed: 3 inserted
      created rule fits
      created rule known
      skipped fits
      skipped known
      committed: 1 updated
      checked fits: 1 trigger, 0 suspects, 2 rows read
      skipped known
      committed: 1 updated
      skipped fits
      skipped known
      committed: 1 updated
      skipped fits
      skipped known
      committed: no changes
      skipped fits
      checked known: 1 trigger, 1 suspect, 1 row read
      rejected: known has 1 violation
        - sections s (id = 3, room = 'Hall', size = 150)
          exists (select * from rooms r where r.name = s.room) is false

      """
    expect run_command("db --trace", input: first_script)
      == CommandResult { exit_code: 1, stdout: first_stdout }

    second_script = """
      create rule viable as select * from sections where size < 10;
      update sections set size = 5 where id = 1;
      update sections set size = 10 where size < 10;
      drop rule fits;
      update sections set size = 10 where size < 10;
      create rule viable as select * from sections where size < 10;
      show schema;
      """
    second_stdout = """
      rejected: viable has 2 violations
        - sections (id = 1, room = 'Attic', size = 8)
        - and 1 more
      committed: 1 updated
      rejected: fits has 2 violations
        - sections s (id = 1, room = 'Attic', size = 10)
          rooms r (name = 'Attic', capacity = 9)
        - and 1 more
      dropped rule fits
      committed: 2 updated
      created rule viable
      create table rooms (name text, capacity int, primary key (name));
      create table sections (id int, room text, size int, primary key (id));
      create rule known as select * from sections s where not exists (select * from rooms r where r.name = s.room);
      create rule viable as select * from sections where size < 10;

      """
    expect run_command("db --keep-going --show 1", input: second_script)
      == CommandResult { exit_code: 1, stdout: second_stdout }

    third_script = """
      update sections set size = 11 where id = 1;
      select id, size from sections where room = 'Attic';
      commit;
      delete from sections;
      """
    expect_mistake(
      keep_going(third_script),
      "committed: 1 updated\n(1, 11)\n(2, 10)\n",
      "no batch has begun",
    )

    last_script = """
      select sum(size) from sections;
      create rule bare as select * from sections where not exists (select * from rooms where name = room);
      alter table rooms rename column capacity to seats;
      alter table rooms rename column seats to room;
      select 1;
      """
    expect_mistake(
      run(last_script),
      "(171)\ncreated rule bare\naltered table rooms\n",
      "the rule bare means",
    )
  })
}
