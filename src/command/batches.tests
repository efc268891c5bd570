// Writes, and the batches that they make up.
import server/scenarios { CommandResult }
import /src/main {
  enrolled, expect_mistake, keep_going, rooms, run, traced, with_empty_database, with_registrar,
  with_rooms,
}

test "a batch sees its own writes, and is reported by its net changes" with scenarios {
  with_rooms(() => {
    script = """
      begin;
      insert into rooms values (3, 30), (4, 40);
      update rooms set capacity = capacity + 1 where id > 1;
      delete from rooms where id = 1 or id = 4;
      select count(*) from rooms;
      commit;
      """
    expect run(script).stdout == "(2)\ncommitted: 1 inserted, 1 updated, 1 deleted\n"
    expect rooms() == "(2, 21)\n(3, 31)\n"
  })
}

test "a batch that's rolled back, cut short or mistaken changes nothing" with scenarios {
  with_rooms(() => {
    expect run("begin; delete from rooms; rollback; select count(*) from rooms;").stdout
      == "rolled back\n(2)\n"
    expect run("\n begin; delete from rooms;") == CommandResult {
      exit_code: 2,
      stderr: "rules: line 2, column 2: this batch has no `commit`, so none of it was saved\n",
    }

    expect run("delete from rooms").exit_code == 2
    expect run("begin; delete from rooms; delete from halls; commit;").exit_code == 2
    expect rooms() == "(1, 10)\n(2, 20)\n"
  })
}

test "only a batch's final state has to pass" with scenarios {
  with_registrar(() => {
    script = """
      begin;
      insert into enrollments values ('Ed', 2, false);
      insert into grades values ('Ed', 'Algebra', 60);
      delete from enrollments where student = 'Bo';
      commit;
      """
    expect run(script) == CommandResult { stdout: "committed: 2 inserted, 1 deleted\n" }
    expect enrolled() == "('Ann')('Di')('Ed')"
  })
}

test "a record that's there before and after a batch hasn't changed" with scenarios {
  with_registrar(() => {
    trade_seats = """
      begin;
      update enrollments set student = 'Cy' where student = 'Ann';
      update enrollments set student = 'Ann' where student = 'Bo';
      update enrollments set student = 'Bo' where student = 'Cy';
      commit;
      """
    expect traced(trade_seats)
      == "skipped prerequisite\nskipped room_size\nskipped credit_limit\ncommitted: no changes\n"
  })
}

test "an insert of a select is an ordinary write" with scenarios {
  with_empty_database(() => {
    script = """
      create table enrollments (student text, section int, waiting bool, primary key (student, section));
      create table waitlist (student text, section int, primary key (student));
      insert into enrollments values ('Bo', 2, true), ('Bo', 1, true), ('Ann', 1, false);
      insert into waitlist select student, section from enrollments where waiting;
      insert into waitlist select 'all', 0 from enrollments where section > 9;
      insert into enrollments select student, section + 2, waiting from enrollments;
      begin;
      create table totals (n int);
      insert into totals select sum(section) from enrollments;
      insert into waitlist select student, n from enrollments, totals where section = 1;
      drop table totals;
      commit;
      select * from waitlist;
      insert into waitlist select * from enrollments where false;
      """
    stdout = """
      created table enrollments
      created table waitlist
      committed: 3 inserted
      rejected: two rows of waitlist would have the key ('Bo')
        - waitlist (student = 'Bo', section = 1)
        - waitlist (student = 'Bo', section = 2)
      committed: no changes
      committed: 3 inserted
      created table totals
      dropped table totals
      committed: migration
      ('Ann', 14)
      ('Bo', 14)

      """
    expect_mistake(keep_going(script), stdout, "waitlist")
  })
}

test "a sum can pass 64 bits, but such a number can't be stored" with scenarios {
  with_empty_database(() => {
    script = """
      create table fees (id int, cents int, primary key (id));
      insert into fees values (1, 0), (2, 9223372036854775807), (3, 9223372036854775807);
      select sum(cents) from fees;
      insert into fees select id, cents + 1 from fees;
      """
    stdout = """
      created table fees
      committed: 3 inserted
      (18446744073709551614)

      """
    expect_mistake(keep_going(script), stdout, "9223372036854775808 doesn't fit in 64 bits")
  })
}
