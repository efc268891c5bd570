#!/usr/bin/env python3
"""Once most of a database is removed, it should cost about as much as a fresh one with the same
contents. The argument is the number of rows to remove."""
import shutil
import sys
from pathlib import Path

from program import NUMBER, NUMBERS, numbers, run

ROWS = int(sys.argv[1]) if len(sys.argv) > 1 else 300_000
START = numbers(ROWS) + "create table imported (id int, note text, primary key (id));"
NOTE = "'A long note from the old system, which nobody needs once it has been read'"


def costs(folder):
    outcome = run("select count(*) from ones;", folder=folder)
    assert (outcome.output, outcome.errors) == ("(100)\n", ""), outcome
    return outcome.seconds, outcome.megabytes


def megabytes_in(folder):
    return sum(file.stat().st_size for file in Path(folder).iterdir()) / 2**20


run(START, folder="fresh")
fresh_seconds, fresh_megabytes = costs("fresh")
for note in [NOTE, "''"]:  # Without notes, the rows take little of the disk, but much memory.
    load = f"insert into imported select {NUMBER}, {note} from {NUMBERS};"
    for removal, exit_code in [
        ("drop table imported;", 0),
        ("delete from imported;", 0),
        ("drop table imported; delete from imported;", 2),
        ("delete from imported; insert into ones values (1); delete from ones;", 1),
    ]:
        run(START + load)
        run(removal, exit_code=exit_code)
        size = megabytes_in("db")
        seconds, megabytes = costs("db")
        print(f"{removal} {size:.2f} MB of files, then {seconds:.2f} s and {megabytes:.0f} MB")
        assert size < 2 * megabytes_in("fresh") + 1, removal
        assert seconds < 2 * fresh_seconds + 0.1, removal
        assert megabytes < 2 * fresh_megabytes + 5, removal
        shutil.rmtree("db")

# The rules and the records that are left come through, in that run and the next.
run(
    f"""
    {numbers(100_000)}
    create table imported (id int, note text, primary key (id));
    create table grades (id int, note text, primary key (id));
    create rule known as select * from grades g
      where not exists (select * from ones o where o.n = g.id - 1) and g.id > 0;
    insert into imported select {NUMBER}, {NOTE} from {NUMBERS};
    insert into grades select 0 - id, note from imported;
    drop table imported;
    begin; delete from grades where id < 0; update grades set note = 'Kept'; commit;
    insert into grades values (10, 'Late');
    """
)
assert megabytes_in("db") < 1
outcome = run(
    "select * from grades; create table imported (id int); select count(*) from imported;"
    "delete from ones where n = 9;",
    exit_code=1,
)
assert outcome.errors == ""
assert outcome.output.splitlines() == [
    "(0, 'Kept')",
    "(10, 'Late')",
    "created table imported",
    "(0)",
    "rejected: known has 1 violation",
    "  - grades g (id = 10, note = 'Late')",
    "    exists (select * from ones o where o.n = g.id - 1) is false",
]
