#!/usr/bin/env python3
"""A run whose output isn't being read mustn't hold up others, once it has no change left. Only the
built program can show this, since a simulated pipe never fills."""
import fcntl
import os
import random
import select
import shutil
import subprocess
import time
from pathlib import Path

from program import run

ROWS = 20_000
LARGE = "select * from students;"


def start(folder, script, options, stdout=subprocess.PIPE):
    Path("script.sql").write_text(script)
    command = [os.environ["PROGRAM"], folder, "script.sql", *options]
    return subprocess.Popen(command, stdout=stdout, stderr=subprocess.PIPE, text=True)


def fresh_copy(folder):
    shutil.rmtree(folder, ignore_errors=True)
    shutil.copytree("start", folder)


def leave_unread(script, options, meanwhile):
    """Calls `meanwhile` once the script has begun to print. Its answer has to be as it is alone."""
    fresh_copy("alone")
    fresh_copy("db")
    alone = start("alone", script, options)
    expected = (*alone.communicate(), alone.returncode)
    assert len(expected[0]) > 200_000, script
    outer = start("db", script, options)
    try:
        assert select.select([outer.stdout], [], [], 20)[0], script
        meanwhile()
        assert (*outer.communicate(), outer.returncode) == expected, script
    finally:
        outer.kill()


def read_and_write():
    assert run(f"select count(*) from students where id < {ROWS};", timeout=20).output == f"({ROWS})\n"
    assert run("update students set name = 'Changed' where id = 7;", timeout=20).output == "committed: 1 updated\n"


def expect_turn_taken():
    with open("db/lock") as lock:
        try:
            fcntl.flock(lock, fcntl.LOCK_EX | fcntl.LOCK_NB)
        except BlockingIOError:
            return
    raise AssertionError("the run gave up its turn")


run(
    "create table students (id int, name text, primary key (id));"
    "create table notes (body text);"
    "create rule named as select * from students where name = '';"
    "insert into students values "
    + ", ".join(f"({n}, 'A name of usual length')" for n in range(ROWS))
    + ";",
    folder="start",
    timeout=20,
)
leave_unread(LARGE + LARGE, [], read_and_write)

NOTE = "insert into notes values ('late');"
REJECTED = "update students set name = '';"
LONG_TEXT = f"'{'x' * 200_000}'"
DUPLICATE = f"insert into notes values ({LONG_TEXT}), ({LONG_TEXT});"
CHANGES = [
    "insert into notes values ('first');",
    f"begin; insert into students values ({ROWS}, 'New'); select 1; commit;",
    "create table spare (n int);",
    "begin; alter table students add column year int default 1; commit;",
]
HARMLESS = [
    "select count(*) from students; explain named; show schema;",
    "begin; commit;",
    f"begin; {NOTE} rollback;",
    "begin; drop rule named; drop table students; rollback;",
    "select 'insert; commit;'; -- delete from notes;\n",
]
# Nothing after one of these is saved.
ENDINGS = ["", f"begin; {NOTE}", f"oops; {NOTE}", f"commit; {NOTE}", "insert into notes values (;"]
# Each of these prints more than a pipe holds, with nothing left to save.
FLOODS = [
    (LARGE, []),
    (f"begin; {LARGE} commit;", []),
    (f"begin; {NOTE} {LARGE} rollback;", []),
    ("begin; commit;" * ROWS, ["--trace"]),
    (f"{REJECTED} {NOTE}", ["--show", str(ROWS)]),
    (REJECTED, ["--show", str(ROWS), "--keep-going"]),
    ("create rule nobody as select * from students;", ["--show", str(ROWS), "--keep-going"]),
    (f"begin; {DUPLICATE} {NOTE} commit;", ["--keep-going"]),
    (f"begin; {DUPLICATE} commit; {NOTE}", []),
]
rng = random.Random(1)
for flood, options in FLOODS:
    for ending in ENDINGS:
        before = rng.sample(CHANGES + HARMLESS, rng.randint(0, 4))
        after = rng.sample(HARMLESS, rng.randint(0, 2))
        leave_unread("".join(before + [flood] + after + [ending]), options, read_and_write)

# Even one line has to wait, if something else has filled the pipe.
fresh_copy("db")
reading, writing = os.pipe()
os.write(writing, bytes(fcntl.fcntl(writing, fcntl.F_GETPIPE_SZ)))
outer = start("db", NOTE, [], stdout=writing)
try:
    deadline = time.monotonic() + 20
    while run("select * from notes;", timeout=20).output != "('late')\n":
        assert time.monotonic() < deadline
    assert outer.poll() is None
finally:
    outer.kill()

for script in [LARGE + change for change in CHANGES] + [f"begin; {NOTE} {LARGE} commit;"]:
    leave_unread(script, [], expect_turn_taken)
