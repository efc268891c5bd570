#!/usr/bin/env python3
"""One slip can give a rule hundreds of millions of matches. It still has to get its rejection."""
from program import run

ROWS = 20_000


def clashes(column):
    return f"select * from sections a, sections b where a.{column} = b.{column} and a.id <> b.id"


run(
    "create table sections (id int, room int, term int, primary key (id));"
    f"insert into sections values {', '.join(f'({n}, {n}, 1)' for n in range(ROWS))};"
    f"create rule own_room as {clashes('room')};",
    timeout=30,
)
for slip, verdict in [
    ("update sections set room = 1;", "own_room has at least 1,000,000 violations"),
    (f"create rule r as {clashes('term')};", "r has at least 1,000,000 violations"),
    (f"create rule r as select * where exists ({clashes('term')});", "r has 1 violation"),
]:
    lines = run(slip, exit_code=1, timeout=30).output.splitlines()
    assert lines[0] == f"rejected: {verdict}", lines[0]
    assert sum("- sections a (" in line for line in lines) == 10
    assert lines[-1].strip() == "- and at least 999990 more"

assert run("select count(*) from sections where room = id;", timeout=30).output == f"({ROWS})\n"

# The rule spares a shared room from counting its ten billion pairs, so its rejection does too.
run(
    f"""
    create table rooms (name text, seats int, shared bool, primary key (name));
    create table classes (id int, room text, slot int, primary key (id));
    insert into rooms values ('Online', 0, true);
    insert into classes values {', '.join(f"({n}, 'Online', 0)" for n in range(100_000))};
    create rule sound_room as select * from rooms r where r.seats < 0 or (not r.shared and
      (select count(*) from classes a join classes b on a.slot = b.slot and a.id <> b.id
       where a.room = r.name and b.room = r.name) > 0);
    """,
    timeout=30,
)
assert run("update rooms set seats = -1;", exit_code=1, timeout=30).output.splitlines() == [
    "rejected: sound_room has 1 violation",
    "  - rooms r (name = 'Online', seats = -1, shared = true)",
]
