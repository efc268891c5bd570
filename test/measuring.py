"""Runs the built program, and measures what that takes."""
import os
import subprocess
import threading
from collections import namedtuple
from pathlib import Path

Outcome = namedtuple("Outcome", "output seconds megabytes")


def run(script, *options, folder="db", exit_code=0, timeout=60):
    """The time is the processor's. A child's peak memory starts at this process's own, so make large
    tables by `numbers`, and not by a long script."""
    Path("script.sql").write_text(script)
    command = [os.environ["PROGRAM"], folder, "script.sql", *options]
    with subprocess.Popen(command, stdout=subprocess.PIPE, stderr=subprocess.STDOUT, text=True) as child:
        timer = threading.Timer(timeout, child.kill)
        timer.start()
        output = child.stdout.read()
        _, status, usage = os.wait4(child.pid, 0)
        timer.cancel()
        child.returncode = os.waitstatus_to_exitcode(status)
    assert child.returncode == exit_code, (child.returncode, script[-2000:], output[-2000:])
    return Outcome(output, usage.ru_utime + usage.ru_stime, usage.ru_maxrss / 1024)


def numbers(count):
    """Returns a script after which `select NUMBER from NUMBERS` counts up from 0. The count has to be
    a multiple of 100."""
    return (
        "create table ones (n int); create table hundreds (n int);"
        f"insert into ones values {', '.join(f'({n})' for n in range(100))};"
        f"insert into hundreds values {', '.join(f'({n})' for n in range(0, count, 100))};"
    )


NUMBER = "hundreds.n + ones.n"
NUMBERS = "hundreds, ones"
