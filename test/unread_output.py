#!/usr/bin/env python3
"""A run whose output isn't being read mustn't hold up others, once it has no change left. Only the
built program can show this, since a simulated pipe never fills."""
import os
import select
import shutil
import subprocess
from pathlib import Path

ROWS = 20_000
LARGE = "select * from students;"


def start(folder, script, options, stdout=subprocess.PIPE):
    Path("script.sql").write_text(script)
    command = [os.environ["PROGRAM"], folder, "script.sql", *options]
    return subprocess.Popen(command, stdout=stdout, stderr=subprocess.PIPE, text=True)


def run(script, folder="db"):
    command = [os.environ["PROGRAM"], folder]
    done = subprocess.run(command, input=script, capture_output=True, text=True, timeout=20)
    assert done.returncode == 0, done.stderr
    return done.stdout


def fresh_copy(folder):
    shutil.rmtree(folder, ignore_errors=True)
    shutil.copytree("start", folder)


def leave_unread(script, options, meanwhile):
    """Calls `meanwhile` once the script has begun to print. Its answer has to be as it is alone."""
    fresh_copy("alone")
    fresh_copy("db")
    alone = start("alone", script, options)
    expected = (*alone.communicate(), alone.returncode)
    assert len(expected[0]) > 200_000, script
    outer = start("db", script, options)
    try:
        assert select.select([outer.stdout], [], [], 20)[0], script
        meanwhile()
        assert (*outer.communicate(), outer.returncode) == expected, script
    finally:
        outer.kill()


def read_and_write():
    assert run(f"select count(*) from students where id < {ROWS};") == f"({ROWS})\n"
    assert run("update students set name = 'Changed' where id = 7;") == "committed: 1 updated\n"


run(
    "create table students (id int, name text, primary key (id));"
    "create table notes (body text);"
    "create rule named as select * from students where name = '';"
    "insert into students values "
    + ", ".join(f"({n}, 'A name of usual length')" for n in range(ROWS))
    + ";",
    "start",
)
leave_unread(LARGE + LARGE, [], read_and_write)
