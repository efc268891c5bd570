// The checks that rules are compiled to, as --trace and explain show them.
import server/scenarios { CommandResult }
import /src/main { run, traced, with_empty_database, with_registrar }

test "a change that can't break a rule triggers no check" with scenarios {
  with_registrar(() => {
    for script in [
      "update rooms set capacity = capacity + 1;",
      "insert into grades values ('Di', 'Algebra', 10);",
      "delete from grades where student = 'Di';",
      "update grades set score = 60;",
      "update sections set credits = 3;",
      "update enrollments set waiting = true;",
      "delete from prerequisites;",
      "delete from enrollments where student = 'Ann';",
      "begin; insert into enrollments values ('Ed', 2, false); delete from enrollments where student = 'Ed'; commit;",
    ] {
      expect traced(script)
        .starts_with("skipped prerequisite\nskipped room_size\nskipped credit_limit\ncommitted")
    }
  })
}

test "unrelated rows add nothing to a check's work" with scenarios {
  with_registrar(() => {
    var crowd = "begin;"
    for n in 100..200 {
      crowd += "insert into rooms values ('r{n}', 5);"
      crowd += "insert into sections values ({n}, 'c{n}', 'r{n}', 1);"
      crowd += "insert into prerequisites values ('c{n}', 'b{n}');"
      crowd += "insert into grades values ('s{n}', 'b{n}', 99);"
      crowd += "insert into enrollments values ('s{n}', {n}, false);"
    }

    // Each of these is rejected, so it can be tried again.
    probes: List<Text> = [
      "insert into enrollments values ('Di', 2, false);",
      "update rooms set capacity = 1 where name = 'Attic';",
      "delete from grades where student = 'Ann';",
      "insert into prerequisites values ('Algebra', 'Logic');",
      "update sections set credits = 13 where id = 1;",
    ]
    alone = probes.map(probe => traced(probe))
    expect alone[1].starts_with(
      "skipped prerequisite\nchecked room_size: 1 trigger, 1 suspect, 3 rows read\n"
    )
    expect run("{crowd} commit;").exit_code == 0
    expect probes.map(probe => traced(probe)) == alone
  })
}

test "explain lists a rule's checks" with scenarios {
  with_registrar(() => {
    stdout = """
      on sections s: an insert, or an update that changes s.room or changes s.id
        look up rooms r by name = s.room
      on rooms r: an insert, or an update that changes r.name or lowers r.capacity
        look up sections s by room = r.name
      on enrollments e: an insert, or an update that changes e.section or makes (not e.waiting) true
        only if the new row has not e.waiting
        look up sections s by id = e.section
        look up rooms r by name = s.room
      then test each suspect
        look up enrollments e by section = s.id

      """
    expect run("explain room_size;") == CommandResult { stdout }
    expect run("explain prerequisite;").stdout.contains("on grades g: a delete, or an update that")
  })
}

test "explain adds no test between literals, and repeats none" with scenarios {
  with_registrar(() => {
    script = """
      create rule huge as select * from rooms where capacity > 500;
      create rule load as select * from rooms r
        where (select sum(s.credits) from sections s where s.room = r.name and s.credits > 0) > 12;
      explain huge;
      explain load;
      """
    stdout = """
      created rule huge
      created rule load
      on rooms: an insert, or an update that makes (rooms.capacity > 500) true
        only if the new row has rooms.capacity > 500
      then test each suspect
      on rooms r: an insert, or an update that changes r.name
      on sections s: an insert, or an update that changes s.room or makes (s.credits > 0) true or raises s.credits
        only if the new row has s.credits > 0
        look up rooms r by name = s.room
      then test each suspect
        look up sections s by room = r.name

      """
    expect run(script) == CommandResult { stdout }
    expect run("explain credit_limit;").stdout.contains("  only if the new row has s.credits > 0\n")
  })
}

test "explain shows each lookup of an `or`, a scan, and a rule that needs no check" with scenarios {
  with_empty_database(() => {
    script = """
      create table rooms (name text, seats int, primary key (name));
      create table sections (id int, room text, spare text, size int, primary key (id));
      create rule housed as select * from sections s where not exists (select * from rooms r where r.name = s.room or r.name = s.spare);
      create rule roomy as select * from sections s, rooms r where s.size > r.seats;
      create rule never as select * from rooms r where r.seats > 0 and 1 = 2;
      explain housed;
      explain roomy;
      explain never;
      """
    stdout = """
      created table rooms
      created table sections
      created rule housed
      created rule roomy
      created rule never
      on sections s: an insert, or an update that changes s.room or changes s.spare
      on rooms r: a delete, or an update that changes r.name
        look up sections s by room = r.name or by spare = r.name
      then test each suspect
        look up rooms r by name = s.room or by name = s.spare
      on sections s: an insert, or an update that raises s.size
        scan rooms r
      on rooms r: an insert, or an update that lowers r.seats
        scan sections s
      then test each suspect
      no change can break this rule

      """
    expect run(script) == CommandResult { stdout }
  })
}
