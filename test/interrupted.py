#!/usr/bin/env python3
"""The output of a run that's stopped has to say how far it got. Only the built program can show
this, since a simulated one has no output buffer to lose."""
import os
import subprocess
import time
from pathlib import Path

BATCHES = 200
Path("script.sql").write_text(
    "create table t (a text);"
    + "".join(f"insert into t values ('row {n}');" for n in range(BATCHES))
    + "insert into t values ('last');"
    + "select count(*) from t, t u, t v, t w;"  # This keeps it busy for several seconds.
)


def is_last_in_log():
    return any(b"last" in log.read_bytes() for log in Path("db").glob("log.[01]"))


command = [os.environ["PROGRAM"], "db", "script.sql"]
running = subprocess.Popen(command, stdout=subprocess.PIPE, text=True)
try:
    deadline = time.monotonic() + 50
    while not is_last_in_log():
        assert time.monotonic() < deadline
        time.sleep(0.01)
finally:
    running.terminate()

# It may have been stopped between saving the last batch and reporting it.
reported = running.communicate()[0].count("committed")
assert reported >= BATCHES, reported
