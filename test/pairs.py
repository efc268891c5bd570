#!/usr/bin/env python3
"""A rule on pairs of sections has 400 million of them in a room of 20,000. A run may never keep them
all, and mustn't go through those that the rule lets off by one of their rows."""
import shutil

from program import NUMBER, NUMBERS, numbers, run

TABLES = """
    create table sections (id int, room text, primary key (id));
    create table shared (room text, why text);
    create table bans (x int, y int);
    insert into shared values ('Online', 'no seats'), ('Online', 'remote');
    """
PAIRS = "select * from sections a join sections b on a.room = b.room where"
FLOOD = "rejected: own_room has at least 1,000,000 violations\n  - and at least 1000000 more\n"


def expect(script, output, *options, megabytes=100):
    outcome = run(script, *options, exit_code=int("rejected" in output))
    print(f"{outcome.seconds:.2f} s, {outcome.megabytes:.0f} MB: {script[:150]}")
    assert (outcome.output, outcome.errors) == (output, ""), outcome
    assert outcome.megabytes < megabytes, script


def start(sections, rest):
    shutil.rmtree("db", ignore_errors=True)
    run(numbers(sections) + TABLES + rest)


def fill(room):
    return f"insert into sections select {NUMBER}, '{room}' from {NUMBERS};"


start(20_000, f"""create rule own_room as {PAIRS}
    a.id <> b.id and not exists (select * from shared s where s.room = a.room);""")
expect(fill("Online"), "committed: 20000 inserted\n")
expect("delete from shared;", FLOOD, "--show", "0", megabytes=300)
expect("delete from shared where why = 'remote';", "committed: 1 deleted\n")
expect("delete from shared;", FLOOD, "--show", "0", megabytes=300)
expect(
    "begin; insert into sections values (-1, 'Hall'), (-2, 'Hall');"
    " insert into shared values ('Hall', 'has a partition'); commit;",
    "committed: 3 inserted\n",
)
expect(
    "begin; delete from shared; insert into shared values ('Online', 'remote'); commit;",
    """rejected: own_room has 2 violations
  - sections a (id = -2, room = 'Hall')
    sections b (id = -1, room = 'Hall')
    exists (select * from shared s where s.room = a.room) is false
  - sections a (id = -1, room = 'Hall')
    sections b (id = -2, room = 'Hall')
    exists (select * from shared s where s.room = a.room) is false
""",
)
expect(
    "begin; update shared set room = 'Web' where room = 'Online';"
    " update sections set room = 'Web' where room = 'Online'; commit;"
    " select count(*) from sections where room = 'Web';",
    "committed: 20001 updated\n(20000)\n",
)

# Here every pair has to be tried.
BANNED = f"create rule banned as {PAIRS} exists (select * from bans n where n.x = a.id and n.y = b.id);"
start(3000, BANNED)
expect(fill("Hall"), "committed: 3000 inserted\n")
expect("drop rule banned;" + BANNED, "dropped rule banned\ncreated rule banned\n")

# So it does in each of these, whatever is remembered on the way: a subquery's answers, the suspects
# of a deleted row, or the routes to a third table.
IS_BANNED = "exists (select * from bans n where n.x = a.id and n.y = b.id)"
IS_SHARED = "exists (select * from shared s where s.room = a.room and a.id + b.id >= 0)"
for rule in [
    f"{PAIRS} {IS_BANNED} or not {IS_SHARED}",
    f"{PAIRS} (select count(*) from shared s where s.room = b.room) < 1 + (select count(*) where a.id < b.id - 9999)",
    f"select * from ones o where o.n = 0 and exists ({PAIRS} a.id <> b.id + o.n and not {IS_SHARED})",
    f"select * from shared o where exists (select * from sections a join sections b on a.room = b.room"
    f" join bans n on n.x = a.id + b.id and n.y = a.id - b.id where a.room = o.room)",
]:
    create = f"create rule r as {rule};"
    start(1500, create)
    expect(fill("Online"), "committed: 1500 inserted\n")
    expect("delete from shared where why = 'remote';", "committed: 1 deleted\n")
    expect("drop rule r;" + create, "dropped rule r\ncreated rule r\n")
    expect(f"select count(*) where exists ({rule});", "(0)\n")
