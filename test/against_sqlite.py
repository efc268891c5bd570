#!/usr/bin/env python3
"""Gives the same random batches to the built program and to SQLite, which runs every rule in full.
Unlike the model in src/, SQLite shares none of our beliefs about what a query means."""
import random
import re
import sqlite3
from collections import Counter
from pathlib import Path

from program import run

SETUP = (Path(__file__).parent / "../examples/registrar.sql").read_text() + """
create rule known_room as
  select * from sections s where not exists (select * from rooms r where r.name = s.room);
create rule one_section_of_a_course as
  select * from enrollments a join sections s on s.id = a.section
  join enrollments b on b.student = a.student join sections t on t.id = b.section
  where s.id < t.id and s.course = t.course;
create rule nobody_waits_for_an_empty_section as
  select * from enrollments w
  where waiting and (select count(*) from enrollments where section = w.section and not waiting) = 0;
create rule nobody_takes_everything as
  select * from grades g where not exists (
    select * from sections s where s.course <> g.course and not exists (
      select * from enrollments e where e.student = g.student and e.section = s.id))
  and score < 60;
"""
STUDENT = ["'Ann'", "'Bo'", "'Cy'", "'Di'"]
COURSE = ["'Algebra'", "'Calculus'", "'Logic'"]
ROOM = ["'Attic'", "'Hall'", "'Lab'"]
TABLES = {
    "rooms": {"name": ROOM, "capacity": range(4)},
    "sections": {"id": range(4), "course": COURSE, "room": ROOM, "credits": range(-2, 11)},
    "prerequisites": {"course": COURSE, "needs": COURSE},
    "grades": {"student": STUDENT, "course": COURSE, "score": [59, 60, 90]},
    "enrollments": {"student": STUDENT, "section": range(4), "waiting": ["true", "false"]},
}

rng = random.Random(1)
reference = sqlite3.connect(":memory:", isolation_level=None)
reference.executescript(
    SETUP.replace("create rule", "create view").replace(
        "needs text)", "needs text, primary key (course, needs))"
    )
)
rules = re.findall(r"create rule (\w+)", SETUP)
outcomes = Counter()


def draw_statement():
    table, columns = rng.choice(list(TABLES.items()))

    def pair(operator):
        column = rng.choice(list(columns))
        return f"{column} {operator} {rng.choice(columns[column])}"

    row = ", ".join(str(rng.choice(values)) for values in columns.values())
    insert = f"insert into {table} values ({row});"
    update = f"update {table} set {pair('=')} where {pair(rng.choice(['=', '<', '>=']))};"
    return rng.choices([insert, update, f"delete from {table} where {pair('=')};"], [6, 3, 1])[0]


def draw_batch():
    """Returns a batch, and the lines that the program should answer it with."""
    batch = ""
    reference.execute("begin")
    for _ in range(rng.randint(1, 5)):
        statement = draw_statement()
        try:
            reference.execute(statement)
            batch += statement
        except sqlite3.IntegrityError:
            pass  # A duplicate key would reject the batch before any rule is checked.
    counts = {rule: len(reference.execute(f"select 1 from {rule}").fetchall()) for rule in rules}
    broken = [rule for rule in rules if counts[rule]]
    reference.execute("rollback" if broken else "commit")
    outcomes.update(broken or ["committed"])
    lines = [f"rejected: {rule} has {counts[rule]}" for rule in broken]
    return f"begin; {batch} commit;\n", lines or ["committed"]


run(SETUP)
for _ in range(40):
    batches = [draw_batch() for _ in range(100)]
    script = "".join(batch for batch, _ in batches)
    done = run(script, "--keep-going", exit_code=None)
    assert done.exit_code == int("rejected" in done.output), done.errors
    answers = re.findall(r"^(?:committed|rejected: \w+ has \d+)", done.output, re.MULTILINE)
    assert answers == [line for _, lines in batches for line in lines], script

print(outcomes)
assert set(outcomes) == {"committed", *rules}
