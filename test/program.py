"""Runs the built program for the other scripts, and measures what that takes."""
import os
import subprocess
import tempfile
import threading
from collections import namedtuple

Outcome = namedtuple("Outcome", "exit_code output errors seconds megabytes")


def run(script, *options, folder="db", exit_code=0, timeout=60, label=None):
    """Fails unless the program exits with `exit_code`. Pass None to check that yourself. With a label,
    this prints the time, which is the processor's.

    A child's peak memory starts at this process's own, so if you measure that, make large tables by
    `numbers`, and not by a long script."""
    command = [os.environ["PROGRAM"], folder, *options]
    with tempfile.TemporaryFile("w+") as errors, subprocess.Popen(
        command, stdin=subprocess.PIPE, stdout=subprocess.PIPE, stderr=errors, text=True
    ) as child:
        timer = threading.Timer(timeout, child.kill)
        timer.start()
        try:
            child.stdin.write(script)  # The program reads all of this before it prints.
            child.stdin.close()
            output = child.stdout.read()
            _, status, usage = os.wait4(child.pid, 0)
        finally:
            timer.cancel()
        child.returncode = os.waitstatus_to_exitcode(status)
        errors.seek(0)
        seconds = usage.ru_utime + usage.ru_stime
        outcome = Outcome(child.returncode, output, errors.read(), seconds, usage.ru_maxrss / 1024)

    if label:
        print(f"{label}: {seconds:.2f} s")
    assert exit_code in (None, outcome.exit_code), (outcome.exit_code, script[-2000:], output[-2000:], outcome.errors)
    return outcome


def numbers(count):
    """Returns a script after which `select NUMBER from NUMBERS` counts up from 0. The count has to be
    a multiple of 100."""
    return (
        "create table ones (n int); create table hundreds (n int);"
        f"insert into ones values {', '.join(f'({n})' for n in range(100))};"
        f"insert into hundreds values {', '.join(f'({n})' for n in range(0, count, 100))};"
    )


NUMBER = "hundreds.n + ones.n"
NUMBERS = "hundreds, ones"
