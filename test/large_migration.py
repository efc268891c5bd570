#!/usr/bin/env python3
"""Migrates a large table through the built program. The argument is the number of students."""
import os
import subprocess
import sys
import time

students = int(sys.argv[1]) if len(sys.argv) > 1 else 50_000


def run(label, script, exit_code=0):
    start = time.monotonic()
    command = [os.environ["PROGRAM"], "db", "--trace"]
    done = subprocess.run(command, input=script, capture_output=True, text=True)
    print(f"{label}: {time.monotonic() - start:.2f} s")
    assert done.returncode == exit_code, done.stderr + done.stdout[-2000:]
    return done.stdout.replace(",", "")


run(
    "load",
    f"""
    create table grades (id int, student int, score int, primary key (id));
    create table enrolled (student int);
    insert into grades values {', '.join(f'({n}, {n}, 70)' for n in range(students))};
    insert into enrolled select student from grades;
    create rule passed as select * from enrolled e
      where not exists (select * from grades g where g.student = e.student and score >= 60);
    """,
)
assert run(
    "add a column, and copy every row",
    f"""
    begin;
    alter table grades add column term text default 'Fall';
    insert into grades select id + {students}, student, score, 'Spring' from grades;
    create rule once as select * from grades a join grades b on a.student = b.student
      where a.term = b.term and a.id < b.id;
    commit;
    """,
).startswith("skipped passed\nchecked once in full\n")

# Every student's two old rows share the new key.
rekey = "drop rule once; alter table grades set primary key (student); alter table grades drop column id;"
assert "rejected: two rows of grades would have the key (0)" in run("repeat a key", f"begin; {rekey} commit;", 1)
tidy = f"begin; delete from grades where term = 'Fall'; {rekey}"
assert "rejected: passed has 1 violation" in run(
    "delete one too many", f"{tidy} delete from grades where student = 7; commit;", 1
)
assert run("change the key", f"{tidy} commit;").startswith(f"checked passed: {students} triggers")

# Neither the rest of a table nor an earlier migration adds to a check's work.
assert run(
    "alter, and change one row",
    "begin; alter table grades drop column term; update grades set score = 0 where student = 7; commit;",
    1,
).startswith("checked passed: 1 trigger 1 suspect 2 rows read\n")

assert run(
    "rename a table and a column, and change one row",
    "begin; alter table grades rename to marks; alter table marks rename column score to points;"
    " update marks set points = 0 where student = 7; commit;",
    1,
).startswith("checked passed: 1 trigger 1 suspect 2 rows read\n")
assert run("rename a column", "alter table grades rename column term to season;") == "altered table grades\n"

small = "begin; create table spare (n int); drop table spare; commit;"
assert run("500 migrations of another table", small * 500).count("committed: migration") == 500
assert run("reopen", "select count(*) from grades where season = 'Spring';") == f"({students})\n"
