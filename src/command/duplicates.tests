// What a duplicate key does to its batch, and to the rest of the script.
import server/scenarios { CommandResult, run_command }
import /src/main { keep_going, rooms, run, with_database, with_rooms, with_sections }

const enrollments = "create table enrollments (student text, section int, waiting bool, primary key (student, section));"

test "a duplicate key rejects its batch, and the script can go on after that" with scenarios {
  with_database(enrollments, () => {
    script = """
      insert into enrollments values ('Ann', 2, false);
      insert into enrollments values ('Ann', 2, true);
      begin;
      insert into enrollments values ('Bo', 1, false);
      insert into enrollments values ('Cy', 1, true), ('Cy', 1, false), ('Ann', 2, false);
      select count(*) from enrollments;
      insert into enrollments values ('commit;', 1, false);
      delete from enrollments;
      commit;
      insert into enrollments values ('Di', 1, false);
      select * from enrollments;
      """
    stdout = """
      committed: 1 inserted
      rejected: two rows of enrollments would have the key ('Ann', 2)
        - enrollments (student = 'Ann', section = 2, waiting = false)
        - enrollments (student = 'Ann', section = 2, waiting = true)
      rejected: two rows of enrollments would have the key ('Cy', 1)
        - enrollments (student = 'Cy', section = 1, waiting = true)
        - enrollments (student = 'Cy', section = 1, waiting = false)
      committed: 1 inserted
      ('Ann', 2, false)
      ('Di', 1, false)

      """
    expect keep_going(script) == CommandResult { exit_code: 1, stdout }

    again = "select * from enrollments; insert into enrollments values ('Di', 1, false); select 1;"
    stopped = """
      ('Ann', 2, false)
      ('Di', 1, false)
      rejected: two rows of enrollments would have the key ('Di', 1)
        - enrollments (student = 'Di', section = 1, waiting = false)
        - enrollments (student = 'Di', section = 1, waiting = false)

      """
    expect run(again) == CommandResult { exit_code: 1, stdout: stopped }
  })
}

test "an update's first repeat is found in the order of the old records" with scenarios {
  with_sections(() => {
    script = """
      insert into sections values (3, 7, 3, 30), (2, 8, 2, 20), (1, 9, 1, 10);
      update sections s set id = 5;
      begin;
      update sections set id = 2 where room = 9;
      update sections set id = 1 where room = 8;
      rollback;
      update sections set id = 3 - id where id < 3;
      select * from sections;
      """
    stdout = """
      committed: 3 inserted
      rejected: two rows of sections would have the key (5)
        - sections (id = 5, room = 9, teacher = 1, slot = 10)
        - sections (id = 5, room = 8, teacher = 2, slot = 20)
      rejected: two rows of sections would have the key (2)
        - sections (id = 2, room = 8, teacher = 2, slot = 20)
        - sections (id = 2, room = 9, teacher = 1, slot = 10)
      committed: 2 updated
      (1, 8, 2, 20)
      (2, 9, 1, 10)
      (3, 7, 3, 30)

      """
    expect run_command("db --keep-going --show 1", input: script)
      == CommandResult { exit_code: 1, stdout }
  })
}

const repeats_a_room = "insert into rooms values (1, 5);"
const room_was_repeated = """
  rejected: two rows of rooms would have the key (1)
    - rooms (id = 1, capacity = 10)
    - rooms (id = 1, capacity = 5)

  """

test "the rest of a batch with a duplicate key is read, but isn't run" with scenarios {
  with_rooms(() => {
    expect run("create rule r as select * from rooms where capacity < 0;").exit_code == 0
    start = "begin; delete from rooms where id = 2; {repeats_a_room}"
    unrun = "show schema; explain r; select x from halls; insert into rooms values ('a');"
      + "create table t (a int); drop rule r; drop rule r;"
    expect run_command("db --keep-going --trace --show 0", input: "{start} {unrun} commit;")
      == CommandResult { exit_code: 1, stdout: room_was_repeated }

    for (rest, message) in [
      ("selec 1; commit;", "expected a statement"),
      ("begin; commit;", "can't be done inside a batch"),
      ("commit; commit;", "no batch has begun"),
      ("insert into rooms values (3, 30);", "line 1, column 1: this batch has no `commit`"),
    ] {
      outcome = keep_going("{start} {rest}")
      expect (outcome.exit_code, outcome.stdout) == (2, room_was_repeated)
      expect outcome.stderr.contains(message)
      expect run("{start} {rest}") == CommandResult { exit_code: 1, stdout: room_was_repeated }
    }

    expect rooms() == "(1, 10)\n(2, 20)\n"
    expect run("show schema;").stdout.lines().size == 2
  })
}

type RoomId = Int where 1 <= it <= 4
type RoomWrite = insert(RoomId, RoomId) | renumber(RoomId, RoomId) | delete(RoomId)
type RoomWrites = List<RoomWrite> where it.size <= 4
data RoomBatch { writes: RoomWrites, is_committed: Bool }
type RoomBatches = List<RoomBatch> where it.size <= 5

// Edits the ids of the rooms, and returns a statement that does the same.
fn RoomWrite.perform(self, edit ids: List<Int>) -> Text {
  match self {
    :insert(first, second) => {
      ids += [first, second + 2]
      "insert into rooms values ({first}, 0), ({second + 2}, 0);"
    }
    :renumber(from, to) => {
      ids = ids.map(id => if id == from { to } else { id })
      "update rooms set id = {to} where id = {from};"
    }
    :delete(least) => {
      ids.retain(id => id < least)
      "delete from rooms where id >= {least};"
    }
  }
}

test "just the batches with no duplicate key are kept, in that run and the next" (
  batches: RoomBatches,
) with scenarios {
  with_rooms(() => {
    var ids: List<Int> = [1, 2], script = "", rejections = 0
    for batch in batches {
      var proposed = copy ids, has_duplicate = false
      script += "begin;"
      for write in batch.writes {
        script += write.perform(edit proposed)
        if Set.of(proposed).size < proposed.size { has_duplicate = true }
      }

      script += if batch.is_committed { "commit;" } else { "rollback;" }
      if has_duplicate { rejections += 1 } else if batch.is_committed { ids = proposed }
    }

    listing = ids.sorted().map(id => "({id})\n").join("")
    outcome = keep_going("{script} select 'end'; select id from rooms;")
    expect (outcome.exit_code, outcome.stdout.count("rejected"))
      == (u8(min(rejections, 1)), rejections)
    expect outcome.stdout.ends_with("('end')\n{listing}")
    expect run("select id from rooms;").stdout == listing
  })
}
