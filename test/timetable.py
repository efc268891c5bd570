#!/usr/bin/env python3
"""Timetable rules join sections by `or` and by arithmetic. Loading a timetable, or creating such a
rule over one, mustn't compare every pair. The argument is the number of sections."""
import shutil
import sys

from program import run

SECTIONS = int(sys.argv[1]) if len(sys.argv) > 1 else 50_000
SHARED = "a.room = b.room or a.teacher = b.teacher"
PAIRS = "select * from sections a join sections b on"

# Each rule, and how many rows its checks read for a section that has nothing in common with others.
RULES = {
    f"{PAIRS} {SHARED} where a.id < b.id and a.slot < b.slot + 2 and b.slot < a.slot + 2": 2,
    f"{PAIRS} b.slot = a.slot + 1": 0,
    f"{PAIRS} b.slot - a.slot = 1 or a.slot - b.slot = 1": 0,
    f"select * from sections a where (select count(*) from sections b where {SHARED}) > 2": 2,
}


def insert(ids):
    return f"insert into sections values {', '.join(f'({i}, {i}, {i}, {3 * i})' for i in ids)};"


table = "create table sections (id int, room int, teacher int, slot int, primary key (id));"
load = insert(range(SECTIONS))
for select, reads in RULES.items():
    rule = f"create rule r as {select};"
    for label, script in [("load", table + rule + load), ("create", table + load + rule)]:
        run(script, "--trace", timeout=30, label=f"{label} {select}")
        trace = run(insert([SECTIONS]) + "explain r;", "--trace", timeout=30).output
        assert f", {reads} rows read" in trace and "scan" not in trace, trace
        shutil.rmtree("db")
