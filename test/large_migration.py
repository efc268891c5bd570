#!/usr/bin/env python3
"""Migrates a large table through the built program. The argument is the number of students."""
import sys

from program import run

students = int(sys.argv[1]) if len(sys.argv) > 1 else 50_000

run(
    f"""
    create table grades (id int, student int, score int, primary key (id));
    create table enrolled (student int);
    insert into grades values {', '.join(f'({n}, {n}, 70)' for n in range(students))};
    insert into enrolled select student from grades;
    create rule passed as select * from enrolled e
      where not exists (select * from grades g where g.student = e.student and score >= 60);
    """,
    label="load",
)
assert run(
    f"""
    begin;
    alter table grades add column term text default 'Fall';
    insert into grades select id + {students}, student, score, 'Spring' from grades;
    create rule once as select * from grades a join grades b on a.student = b.student
      where a.term = b.term and a.id < b.id;
    commit;
    """,
    "--trace",
    label="add a column, and copy every row",
).output.startswith("skipped passed\nchecked once in full\n")

# Every student's two old rows share the new key.
rekey = "drop rule once; alter table grades set primary key (student); alter table grades drop column id;"
assert "rejected: two rows of grades would have the key (0)" in run(
    f"begin; {rekey} commit;", exit_code=1, label="repeat a key"
).output
tidy = f"begin; delete from grades where term = 'Fall'; {rekey}"
assert "rejected: passed has 1 violation" in run(
    f"{tidy} delete from grades where student = 7; commit;", exit_code=1, label="delete one too many"
).output
trace = run(f"{tidy} commit;", "--trace", label="change the key").output
assert trace.replace(",", "").startswith(f"checked passed: {students} triggers")

# Neither the rest of a table nor an earlier migration adds to a check's work.
for label, statements in {
    "alter, and change one row":
        "alter table grades drop column term; update grades set score = 0 where student = 7;",
    "rename a table and a column, and change one row":
        "alter table grades rename to marks; alter table marks rename column score to points;"
        " update marks set points = 0 where student = 7;",
}.items():
    trace = run(f"begin; {statements} commit;", "--trace", exit_code=1, label=label).output
    assert trace.startswith("checked passed: 1 trigger, 1 suspect, 2 rows read\n")

rename = "alter table grades rename column term to season;"
assert run(rename, "--trace", label="rename a column").output == "altered table grades\n"

small = "begin; create table spare (n int); drop table spare; commit;"
assert run(small * 500, label="500 migrations of another table").output.count("committed: migration") == 500
assert run("select count(*) from grades where season = 'Spring';", label="reopen").output == f"({students})\n"
