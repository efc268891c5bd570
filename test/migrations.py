#!/usr/bin/env python3
"""Gives random migrations to the built program and to a model that keeps its tables in lists. SQLite
runs the model's rules in full, says which column each of their names means, and rewrites them for a
rename. The tables share a few column names, so names often hide each other. The argument is the
number of databases."""
import copy
import random
import re
import shutil
import sqlite3
import sys
from collections import Counter
from dataclasses import dataclass, field

from program import run

TABLES, COLUMNS = "pqrst", "abcde"
rng = random.Random(1)
outcomes = Counter()


class Refused(Exception):
    """Has the exit code, and how the rejection or the mistake's message begins."""


@dataclass
class Table:
    columns: list
    key: list
    rows: list = field(default_factory=list)

    def key_of(self, row):
        return tuple(row[self.columns.index(column)] for column in self.key)


@dataclass
class Model:
    tables: dict = field(default_factory=dict)
    rules: dict = field(default_factory=dict)

    def connect(self):
        reference = sqlite3.connect(":memory:")
        for name, table in self.tables.items():
            reference.execute(f"create table {name} ({', '.join(table.columns)})")
            marks = ", ".join("?" * len(table.columns))
            reference.executemany(f"insert into {name} values ({marks})", table.rows)
        return reference

    def reworded(self, select, rename):
        """Returns a select that can't be run if SQLite refuses the rename."""
        reference, start = self.connect(), "CREATE VIEW rule as "
        reference.execute(start + select)
        try:
            reference.execute(rename)
        except sqlite3.OperationalError:
            return "refused"
        (view,) = reference.execute("select sql from sqlite_master where name = 'rule'").fetchone()
        return view[len(start):].replace('"', "")

    def query(self, select):
        """Returns the rows, and the table and column of each name."""
        reference, names = self.connect(), []
        reference.set_authorizer(lambda _, table, column, *rest: names.append((table, column)) or 0)
        rows = reference.execute(select.replace("select *", "select 1")).fetchall()
        return rows, [name for name in names if name[1]]

    def meanings(self):
        found = {}
        for name, select in self.rules.items():
            try:
                found[name] = self.query(select)[1]
            except sqlite3.OperationalError:
                found[name] = None
        return found

    def listing(self):
        """Returns a script that prints everything, and what it should print."""
        script, lines = "show schema;", []
        for name, table in self.tables.items():
            columns, key = " int, ".join(table.columns), ", ".join(table.key)
            lines.append(f"create table {name} ({columns} int, primary key ({key}));")
        lines += [f"create rule {name} as {select};" for name, select in self.rules.items()]
        for name, table in self.tables.items():
            script += f"select * from {name};"
            lines += [values(row) for row in sorted(table.rows)]
        return script, lines


def values(row):
    return f"({', '.join(map(str, row))})"


def some_of(items):
    return rng.sample(items, rng.randint(1, min(len(items), 2)))


def draw_rule(model):
    outer, inner, other = rng.choices(list(model.tables), k=3)

    bare = rng.choice("xyz-")  # This mention has no alias.

    def name(alias, table):
        return rng.choice([f"{table if alias == bare else alias}.", ""]) + rng.choice(model.tables[table].columns)

    link = f"{name('y', inner)} = {name('x', outer)}"
    test = f"{name('y', inner)} {rng.choice('<>=')} {rng.randrange(3)}"
    return rng.choice([
        f"select * from {outer} x join {inner} y on {link} where {test}",
        f"select * from {outer} x where not exists (select * from {inner} y where {link})",
        f"select * from {outer} x where not exists (select {name('x', outer)} from {inner} y where {test})",
        f"select * from {outer} x where (select count(*) from {inner} y where {link}) = 1",
        f"select * from {outer} x join {other} z on {name('x', outer)} = {name('z', other)}"
        f" where (select count(*) from {inner} y where {link}) < 2",
    ]).replace(f" {bare} ", " ")


def draw_write(model, name):
    table = model.tables[name]
    at, value, new = rng.randrange(len(table.columns)), rng.randrange(3), rng.randrange(3)
    where = f"where {table.columns[at]} = {value}"
    kind = rng.randrange(12)
    if kind == 0:
        table.rows = [row for row in table.rows if row[at] != value]
        return f"delete from {name} {where};"
    if kind == 1:
        target = rng.randrange(len(table.columns))
        table.rows = [r[:target] + (new,) + r[target + 1:] if r[at] == value else r for r in table.rows]
        return f"update {name} set {table.columns[target]} = {new} {where};"
    if kind == 2:
        source = rng.choice(list(model.tables))
        columns = model.tables[source].columns
        terms = ", ".join(f"2 - {column}" for column in rng.choices(columns, k=len(table.columns)))
        select = f"select {terms} from {source} where {rng.choice(columns)} = {value}"
        table.rows += model.query(select)[0]
        return f"insert into {name} {select};"

    # This replaces any row that has its key.
    row = tuple(rng.randrange(3) for _ in table.columns)
    table.rows = [old for old in table.rows if table.key_of(old) != table.key_of(row)] + [row]
    return f"{deletion(name, table.key, table.key_of(row))} insert into {name} values {values(row)};"


def deletion(name, columns, row):
    return f"delete from {name} where {' and '.join(f'{c} = {v}' for c, v in zip(columns, row))};"


@dataclass
class Batch:
    model: Model
    script: str = "begin;"
    held: list = field(default_factory=list)
    new_rules: set = field(default_factory=set)
    written: set = field(default_factory=set)

    def say(self, statement, line):
        self.script += statement
        self.held.append(line)

    def step(self):
        model, kind = self.model, rng.randrange(18)
        name = rng.choice(TABLES if len(model.tables) < 4 else list(model.tables))
        if name not in model.tables:
            columns = rng.sample(COLUMNS, rng.randint(1, 3))
            model.tables[name] = Table(columns, list(columns))
            self.say(f"create table {name} ({' int, '.join(columns)} int);", f"created table {name}")
        elif kind < 2:
            self.change_rule(f"r{rng.randrange(4)}")
        elif kind < 7:
            before = model.meanings()
            self.change_table(name)
            self.expect_meanings(before)
        elif kind < 9:
            self.rename(name)
        else:
            self.script += draw_write(model, name)
            self.written.add(name)

        for name, table in model.tables.items():
            if len(set(map(table.key_of, table.rows))) < len(table.rows):
                raise Refused(1, f"rejected: two rows of {name}")

    def expect_meanings(self, expected):
        for rule, meaning in self.model.meanings().items():
            if meaning != expected[rule]:
                raise Refused(2, f"the rule {rule} means")

    def rename(self, name):
        model, table = self.model, self.model.tables[name]
        column = rng.choice(table.columns + [None])
        choices, taken = (COLUMNS + "f", table.columns) if column else (TABLES, model.tables)
        new = rng.choice([choice for choice in choices if choice not in taken or rng.randrange(40) == 0] or choices)
        statement = f"alter table {name} rename {f'column {column} ' if column else ''}to {new};"
        self.say(statement, f"altered table {name}")
        if new in taken:
            raise Refused(2, f"already has a column {new}" if column else f"already a table {new}")

        moved = {(name, old): (name, new) if column else (new, old) for old in table.columns if column in (old, None)}
        expected = {rule: [moved.get(n, n) for n in names] for rule, names in model.meanings().items()}
        model.rules = {rule: model.reworded(select, statement) for rule, select in model.rules.items()}
        if column:
            table.columns = [new if old == column else old for old in table.columns]
            table.key = [new if old == column else old for old in table.key]
        else:
            model.tables = {new if old == name else old: kept for old, kept in model.tables.items()}
            self.written = {new if old == name else old for old in self.written}
        self.expect_meanings(expected)

    def change_rule(self, name):
        if self.model.rules.pop(name, None):
            return self.say(f"drop rule {name};", f"dropped rule {name}")
        while self.model.meanings().get(name) is None:
            self.model.rules[name] = draw_rule(self.model)
        self.new_rules.add(name)
        self.say(f"create rule {name} as {self.model.rules[name]};", f"created rule {name}")

    def change_table(self, name):
        table, column = self.model.tables[name], rng.choice(COLUMNS)
        if rng.randrange(12) == 0:
            del self.model.tables[name]
            return self.say(f"drop table {name};", f"dropped table {name}")

        if column in table.key or rng.randrange(4) == 0:
            table.key, change = some_of(table.columns), "set primary key"
            change += f" ({', '.join(table.key)})"
            for row in list(table.rows):
                if list(map(table.key_of, table.rows)).count(table.key_of(row)) > 1 and rng.randrange(20):
                    table.rows.remove(row)
                    self.script += deletion(name, table.columns, row)
                    self.written.add(name)
        elif column in table.columns:
            at, change = table.columns.index(column), f"drop column {column}"
            table.columns.remove(column)
            table.rows = [row[:at] + row[at + 1:] for row in table.rows]
        else:
            default = rng.randrange(3)
            change = f"add column {column} int default {default}"
            table.columns.append(column)
            table.rows = [row + (default,) for row in table.rows]
        self.say(f"alter table {name} {change};", f"altered table {name}")

    def commit(self):
        """Returns whether it's accepted, and a pattern for each line that it prints."""
        trace, rejections = [], []
        for name, select in self.model.rules.items():
            if name in self.new_rules:
                trace.append(f"checked {name} in full")
            elif self.written & set(re.findall(r"(?:from|join) (\w)", select)):
                trace.append(f"skipped {name}$|checked {name}: ")
            else:
                trace.append(f"skipped {name}")
            if count := len(self.model.query(select)[0]):
                rejections.append(f"rejected: {name} has {count} violation")
        saved = self.held + ["committed: migration" if self.held else r"committed: (\d|no)"]
        return not rejections, trace + (rejections or saved)


def run_once(model):
    """Runs a few batches, or up to a mistake, and returns what the database should then hold."""
    script, expected, exit_code, message = "", [], 0, ""
    for _ in range(10):
        listing, lines = model.listing()
        script += listing
        expected += map(re.escape, lines)
        batch = Batch(copy.deepcopy(model))
        try:
            for _ in range(rng.randint(1, 8)):
                batch.step()
            is_accepted, lines = batch.commit()
            outcomes["accepted" if is_accepted else "rejected"] += 1
            model, exit_code = (batch.model, exit_code) if is_accepted else (model, 1)
        except Refused as refusal:
            exit_code, message = refusal.args
            outcomes["duplicate" if exit_code == 1 else "mistake"] += 1
            lines = [message] if exit_code == 1 else []
        script += batch.script + "commit;\n"
        expected += lines
        if exit_code == 2:
            break

    done = run(script, "--keep-going", "--trace", exit_code=None)
    answers = [line for line in done.output.splitlines() if line[0] != " "]
    story = f"{script}\n{done.output}{done.errors}\n{expected}"
    assert done.exit_code == exit_code and (exit_code != 2 or message in done.errors), story
    assert len(answers) == len(expected) and all(map(re.match, expected, answers)), story
    return model


for _ in range(int(sys.argv[1]) if len(sys.argv) > 1 else 60):
    model = Model()
    for _ in range(20):
        model = run_once(model)
    shutil.rmtree("db")

print(outcomes)
assert len(outcomes) == 4 and min(outcomes.values()) > 100
