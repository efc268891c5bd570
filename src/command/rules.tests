// Creating, dropping and showing rules, and judging them exactly.
import server/scenarios { CommandResult, run_command }
import /src/main { keep_going, run, with_registrar, with_rooms, with_sections }

test "a rule is in force from when the records pass it until it's dropped" with scenarios {
  with_registrar(() => {
    create = "create rule roomy as select * from rooms where capacity < 5 -- seats\n;"
    stdout = "rejected: roomy has 1 violation\n  - rooms (name = 'Attic', capacity = 2)\n"
    expect run(create) == CommandResult { exit_code: 1, stdout }
    expect run("update rooms set capacity = 3;").exit_code == 0

    expect run("update rooms set capacity = 5; {create}").exit_code == 0
    expect run(create).stderr.contains("there's already a rule roomy")
    expect run("update rooms set capacity = 3;").exit_code == 1

    expect run("drop rule roomy;").stdout == "dropped rule roomy\n"
    expect run("drop rule roomy;").stderr.contains("there's no rule roomy")
    expect run("update rooms set capacity = 3;").exit_code == 0
  })
}

test "dropping a rule leaves the others in force, in that run and the next" with scenarios {
  dropped = each(0..5)
  with_rooms(() => {
    var probes = "", answers = ""
    for n in 0..5 {
      expect run("create rule not_{n} as select * from rooms where capacity = {n};").exit_code == 0
      probes += "update rooms set capacity = {n} where id = 1; update rooms set capacity = 10 where id = 1;"
      answers += if n == dropped {
        "committed: 1 updated\ncommitted: 1 updated\n"
      } else {
        "rejected: not_{n} has 1 violation\n  - rooms (id = 1, capacity = {n})\ncommitted: no changes\n"
      }
    }

    expect keep_going("drop rule not_{dropped}; {probes}").stdout
      == "dropped rule not_{dropped}\n{answers}"
    expect keep_going(probes).stdout == answers
  })
}

test "the schema that's shown makes the same database again" with scenarios {
  with_registrar(() => {
    schema = run("show schema;").stdout
    expect schema.starts_with("create table rooms (name text, capacity int, primary key (name));\n")
    expect schema.contains("create rule room_size as")
    expect run_command("other", input: schema).exit_code == 0
    expect run_command("other", input: "show schema;").stdout == schema
  })
}

test "a match that meets several alternatives is one violation, and counts once" with scenarios {
  with_sections(() => {
    script = """
      create rule clash as select * from sections a join sections b on a.room = b.room or a.teacher = b.teacher
        where a.id < b.id and a.slot < b.slot + 2 and b.slot < a.slot + 2;
      create rule busy as select * from sections a
        where (select count(*) from sections b where b.room = a.room or b.teacher = a.teacher) > 2;
      insert into sections values (1, 1, 1, 10), (2, 1, 1, 20), (3, 3, 3, 30);
      update sections set slot = 11 where id = 2;
      insert into sections values (4, 4, 3, 29);
      insert into sections values (0, 3, 4, 31);
      select sum(b.slot) from sections a join sections b on a.room = b.room or a.teacher = b.teacher;
      """
    stdout = """
      created rule clash
      created rule busy
      committed: 3 inserted
      rejected: clash has 1 violation
        - sections a (id = 1, room = 1, teacher = 1, slot = 10)
          sections b (id = 2, room = 1, teacher = 1, slot = 11)
      rejected: clash has 1 violation
        - sections a (id = 3, room = 3, teacher = 3, slot = 30)
          sections b (id = 4, room = 4, teacher = 3, slot = 29)
      rejected: clash has 1 violation
        - sections a (id = 0, room = 3, teacher = 4, slot = 31)
          sections b (id = 3, room = 3, teacher = 3, slot = 30)
      (90)

      """
    expect keep_going(script) == CommandResult { exit_code: 1, stdout }
  })
}

test "a link by arithmetic is exact at the limits of 64 bits" with scenarios {
  with_sections(() => {
    script = """
      create rule gap as select * from sections a join sections b on b.slot - a.slot = 1;
      insert into sections values (1, 1, 1, 5), (2, 2, 2, 9223372036854775807), (3, 3, 3, -9223372036854775808);
      insert into sections values (4, 4, 4, 6);
      insert into sections values (4, 4, 4, 9223372036854775806);
      insert into sections values (4, 4, 4, 7);
      """
    stdout = """
      created rule gap
      committed: 3 inserted
      rejected: gap has 1 violation
        - sections a (id = 1, room = 1, teacher = 1, slot = 5)
          sections b (id = 4, room = 4, teacher = 4, slot = 6)
      rejected: gap has 1 violation
        - sections a (id = 4, room = 4, teacher = 4, slot = 9223372036854775806)
          sections b (id = 2, room = 2, teacher = 2, slot = 9223372036854775807)
      committed: 1 inserted

      """
    expect keep_going(script) == CommandResult { exit_code: 1, stdout }
  })
}

test "a rule is judged exactly, even if its sums pass 128 bits" with scenarios {
  with_rooms(() => {
    // Each sum but the innermost doubles the total.
    total = "{"(select sum(".repeat(131)}id{") from rooms)".repeat(131)}"
    expect run("select {total};").stdout == "(4083388403051261561560495289181218537472)\n"
    expect run("create rule r as select * from rooms where {total} + capacity < {total};").exit_code
      == 0
    expect run("update rooms set capacity = 0;").exit_code == 0
    expect run_command("db --show 0", input: "update rooms set capacity = -1;").exit_code == 1
    expect run("update rooms set capacity = {total};").stderr.contains("doesn't fit in 64 bits")
  })
}
