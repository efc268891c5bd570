#!/usr/bin/env python3
"""Runs a large registrar through the built program: a bulk load, which makes the log start a new
checkpoint, and then many small batches. The argument is the number of students."""
import re
import sys
from pathlib import Path

from program import run

students = int(sys.argv[1]) if len(sys.argv) > 1 else 25_000
sections = students // 10  # Each student takes four, so a section has 40 students.


def insert(table, rows):
    return f"insert into {table} values {', '.join(map(repr, rows))};\n"


def log_size():
    return sum(file.stat().st_size for file in Path("db").iterdir())


run((Path(__file__).parent / "../examples/registrar.sql").read_text(), label="create")
ids = range(10, 10 + sections)
taken = [(f"s{n}", ids[(4 * n + k) % sections]) for n in range(students) for k in range(4)]
run(
    "begin;"
    + insert("rooms", [(f"r{id}", 40) for id in ids])
    + insert("sections", [(id, f"c{id}", f"r{id}", 3) for id in ids])
    + insert("prerequisites", [(f"c{id}", f"b{id}") for id in ids])
    + insert("grades", [(student, f"b{id}", 70) for student, id in taken])
    + insert("enrollments", [(student, id, False) for student, id in taken])
    + "commit;",
    label=f"load {len(taken)} enrollments and as many grades",
)
assert run("select count(*) from enrollments;", label="reopen").output == f"({len(taken) + 3})\n"

# Every section is full, so a newcomer gets a seat only if someone leaves.
script = ""
for n, (student, id) in enumerate(taken[:500]):
    join = insert("grades", [(f"new{n}", f"b{id}", 60)])
    join += insert("enrollments", [(f"new{n}", id, False)])
    leave = f"delete from enrollments where student = '{student}' and section = {id};"
    script += f"begin; {join} commit; begin; {join} {leave} commit;"
trace = run(script, "--trace", "--keep-going", exit_code=1, label="1000 small batches").output
assert trace.count("rejected: ") == trace.count("rejected: room_size has 1 violation") == 500
assert trace.count("committed: 2 inserted, 1 deleted") == 500
# A section, its room and its 41 students are the most that any check reads.
assert max(map(int, re.findall(r"(\d+) rows? read", trace.replace(",", "")))) == 43

rejection = run("delete from grades;", exit_code=1, label="delete every grade").output
assert rejection.replace(",", "").startswith(f"rejected: prerequisite has {len(taken) + 2} violations")
run(
    "create rule known_section as select * from enrollments e"
    " where not exists (select * from sections s where s.id = e.section);",
    label="add a rule",
)

# Checkpoints keep the log from growing with its history, and lose no row or rule.
before = log_size()
run("update grades set score = score + 1;" * 8, label="update every grade 8 times")
assert log_size() < 3 * before
assert run("select count(*) from grades where score = 78;", label="count").output == f"({len(taken)})\n"
assert "known_section" in run("delete from sections where id = 10;", exit_code=1, label="orphan").output
