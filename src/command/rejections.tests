// What a rejection shows, and what comes after it.
import server/scenarios { CommandResult, run_command }
import /src/main { enrolled, keep_going, run, with_database, with_registrar }

test "a rejection shows the records, and changes nothing" with scenarios {
  with_registrar(() => {
    stdout = """
      rejected: prerequisite has 1 violation
        - enrollments e (student = 'Di', section = 2, waiting = false)
          sections s (id = 2, course = 'Calculus', room = 'Attic', credits = 4)
          prerequisites p (course = 'Calculus', needs = 'Algebra')
          exists (select * from grades g where g.student = e.student and g.course = p.needs and g.score >= 60) is false
      rejected: room_size has 1 violation
        - sections s (id = 2, course = 'Calculus', room = 'Attic', credits = 4)
          rooms r (name = 'Attic', capacity = 2)
          (select count(*) from enrollments e where e.section = s.id and not e.waiting) is 3
            - enrollments e (student = 'Ann', section = 2, waiting = false)
            - enrollments e (student = 'Bo', section = 2, waiting = false)
            - and 1 more

      """
    expect run_command("db --show 2", input: "insert into enrollments values ('Di', 2, false);")
      == CommandResult { exit_code: 1, stdout }
    expect enrolled() == "('Ann')('Bo')('Di')"
  })
}

const usable_rooms = """
  create table rooms (name text, seats int, shared bool, primary key (name));
  create table sections (id int, room text, size int, primary key (id));
  create table repairs (room text);
  insert into rooms values ('Attic', 10, false), ('Hall', 10, true);
  insert into sections values (1, 'Attic', 4), (2, 'Hall', 4), (3, 'Hall', 5);
  create rule usable as select * from rooms r
    where exists (select * from repairs p where p.room = r.name)
      or (not r.shared and (select count(*) from sections s where s.room = r.name) > 1)
      or (select sum(s.size) from sections s where s.room = r.name) > r.seats;
  """

test "a rejection leaves out the subqueries that `and` and `or` pass over" with scenarios {
  with_database(usable_rooms, () => {
    script = """
      begin;
      insert into repairs values ('Attic');
      insert into sections values (4, 'Attic', 20);
      commit;
      insert into sections values (4, 'Attic', 20);
      insert into sections values (4, 'Hall', 2);
      """
    stdout = """
      rejected: usable has 1 violation
        - rooms r (name = 'Attic', seats = 10, shared = false)
          exists (select * from repairs p where p.room = r.name) is true
            - repairs p (room = 'Attic')
      rejected: usable has 1 violation
        - rooms r (name = 'Attic', seats = 10, shared = false)
          exists (select * from repairs p where p.room = r.name) is false
          (select count(*) from sections s where s.room = r.name) is 2
            - sections s (id = 1, room = 'Attic', size = 4)
            - sections s (id = 4, room = 'Attic', size = 20)
      rejected: usable has 1 violation
        - rooms r (name = 'Hall', seats = 10, shared = true)
          exists (select * from repairs p where p.room = r.name) is false
          (select sum(s.size) from sections s where s.room = r.name) is 11
            - sections s (id = 2, room = 'Hall', size = 4)
            - sections s (id = 3, room = 'Hall', size = 5)
            - sections s (id = 4, room = 'Hall', size = 2)

      """
    expect keep_going(script) == CommandResult { exit_code: 1, stdout }
  })
}

test "it does so inside a subquery too" with scenarios {
  with_database(usable_rooms, () => {
    count = "(select count(*) from sections s where s.room = r.name and (s.size > 4 or exists (select * from sections t where t.id = s.id + 1)))"
    stdout = """
      rejected: busy has 1 violation
        - rooms r (name = 'Hall', seats = 10, shared = true)
          {count} is 2
            - sections s (id = 2, room = 'Hall', size = 4)
              exists (select * from sections t where t.id = s.id + 1) is true
                - sections t (id = 3, room = 'Hall', size = 5)
            - sections s (id = 3, room = 'Hall', size = 5)

      """
    expect run("create rule busy as select * from rooms r where {count} > 1;")
      == CommandResult { exit_code: 1, stdout }
  })
}

test "a rejection ends the script, unless it's told to keep going" with scenarios {
  with_registrar(() => {
    script = "delete from grades; insert into enrollments values ('Cy', 2, true);"
    expect run(script).exit_code == 1
    expect enrolled() == "('Ann')('Bo')('Di')"
    expect keep_going(script).exit_code == 1
    expect enrolled() == "('Ann')('Bo')('Cy')('Di')"
  })
}
