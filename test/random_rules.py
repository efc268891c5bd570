#!/usr/bin/env python3
"""Gives random rules and batches to the built program and to SQLite. The model in src/ puts every
operator in parentheses and every column behind a new alias. These rules are written as people write
them, with `join … on`, bare columns, aliases that hide others, and few parentheses, and their tables
are larger. The argument is the number of databases."""
import random
import re
import shutil
import sqlite3
import sys
from collections import Counter

from program import run

TABLES = {"p": ["id", "a", "b"], "q": ["id", "b", "c"], "r": ["a", "c", "d"]}
KEYS = {"p": "id", "q": "b, id", "r": "a, c, d"}
SCHEMA = "".join(
    f"create table {name} ({' int, '.join(columns)} int, primary key ({KEYS[name]}));\n"
    for name, columns in TABLES.items()
)
rng = random.Random(1)


def value():
    return rng.randint(-2, 5)


def column(scopes, level=None):
    """Names a column. Each scope maps a query's aliases to their tables, and the innermost is last."""
    visible = {alias: table for scope in scopes for alias, table in scope.items()}
    alias = rng.choice(list(visible if level is None else scopes[level]))
    name = rng.choice(TABLES[visible[alias]])
    owners = [sum(name in TABLES[table] for table in scope.values()) for scope in scopes]
    is_clear = [count for count in owners if count][-1] == 1
    return name if is_clear and rng.random() < 0.4 else f"{alias}.{name}"


def link(draw_columns, scopes):
    a, b = draw_columns()
    return rng.choice([
        lambda: f"{a} = {b}",
        lambda: f"{a} = {b}",
        lambda: rng.choice([f"{a} = {b} + {value()}", f"{a} - {b} = {value()}", f"{value()} - {b} = -{a}"]),
        lambda: f"{a} = {b} or {link(draw_columns, scopes)}",
        lambda: f"{link(draw_columns, scopes)} or {a} = {b} and {condition(scopes, 0)}",
    ])()


def query(scopes, depth, output):
    scope = {alias: rng.choice("pqr") for alias in rng.sample("stuvwxyz", rng.randint(1, 2))}
    inside = scopes + [scope]
    sources = " join ".join(f"{table} {alias}" for alias, table in scope.items())
    if len(scope) == 2:
        sources += " on " + link(
            lambda: [f"{alias}.{rng.choice(TABLES[scope[alias]])}" for alias in scope], inside
        )
    outward = f"({link(lambda: [column(inside, -1), column(inside, -2)], inside)}) and " if scopes else ""
    # SQL gives a sum of only outer columns to the outer query.
    output = output.replace("?", f"{column(inside, -1)} - {number(inside, 0)}")
    return f"select {output} from {sources} where {outward}{condition(inside, depth)}"


def number(scopes, depth):
    return rng.choice([
        lambda: value(),
        lambda: column(scopes),
        lambda: rng.choice(["", "", "-"]) + column(scopes),
        lambda: f"{number(scopes, depth - 1)} {rng.choice('+-')} {number(scopes, depth - 1)}",
        lambda: f"({query(scopes, depth - 1, rng.choice(['count(*)', 'sum(?)']))})",
    ][: 5 if depth else 3])()


def condition(scopes, depth):
    comparison = rng.choice(["=", "<>", "!=", "<", "<=", ">", ">="])

    def part():
        return condition(scopes, depth - 1)

    return rng.choice([
        lambda: f"{number(scopes, depth)} {comparison} {number(scopes, depth // 2)}",
        lambda: f"{part()} {rng.choice(['and', 'and', 'or'])} {part()}",
        lambda: f"not {part()}",
        lambda: f"not ({part()})",
        lambda: f"({part()}) {comparison} {rng.choice(['true', 'false'])}",
        lambda: f"{rng.choice(['', 'not '])}exists ({query(scopes, depth - 1, '*')})",
    ][: 6 if depth else 1])()


def write():
    table = rng.choice("pqr")
    scopes = [{table: table}]
    where = f"{column(scopes)} = {value()} and {condition(scopes, 1)}"
    insert = f"insert into {table} values ({value()}, {value()}, {value()});"
    update = f"update {table} set {rng.choice(TABLES[table])} = {number(scopes, 0)}"
    # SQLite lets an update's subqueries see the rows that it has already changed.
    update += f" where {column(scopes)} = {value()};"
    return rng.choices([insert, update, f"delete from {table} where {where};"], [4, 2, 1])[0]


def execute(reference, statement):
    # SQLite's `sum` of no rows is null, and its `total` is 0.
    return reference.execute(statement.replace("sum(", "total(")).fetchall()


def batch(reference, size):
    script = ""
    reference.execute("begin")
    for statement in [write() for _ in range(size)]:
        try:
            execute(reference, statement)
            script += statement
        except sqlite3.IntegrityError:
            pass  # A duplicate key would reject the batch before any rule is checked.
    return f"begin; {script} commit;\n"


def rejections(reference, rules):
    counts = {name: len(execute(reference, rule)) for name, rule in rules.items()}
    return [f"rejected: {name} has {count}" for name, count in counts.items() if count]


def story():
    """Returns a script, and how each line that the program answers with should begin."""
    reference = sqlite3.connect(":memory:", isolation_level=None)
    reference.executescript(SCHEMA)
    script, expected, rules = SCHEMA + batch(reference, 30), ["committed"], {}
    reference.execute("commit")
    for n in range(80):
        if len(rules) < 4:
            rule = query([], rng.randint(1, 3), "*")
            script += f"create rule r{n} as {rule};\n"
            offered = {f"r{n}": rule}
            lines = rejections(reference, offered)
            rules.update({} if lines else offered)
            expected += lines or ["created rule"]
        else:
            script += batch(reference, rng.randint(1, 5))
            lines = rejections(reference, rules)
            reference.execute("rollback" if lines else "commit")
            expected += lines or ["committed"]
    for table in TABLES:
        script += f"select * from {table};"
        expected += map(str, sorted(reference.execute(f"select * from {table}")))
    return script, expected


outcomes = Counter()
for _ in range(int(sys.argv[1]) if len(sys.argv) > 1 else 200):
    script, expected = story()
    done = run(script, "--keep-going", "--show", "2", exit_code=None)
    shutil.rmtree("db")
    assert done.exit_code == int("rejected" in done.output), done.errors + script
    answers = re.findall(r"(?m)^(?:committed|created rule|rejected: \w+ has [\d,]+|\(.*)", done.output)
    assert [re.sub(r",(?=\d)", "", answer) for answer in answers] == expected, script
    outcomes.update(answer.split(":")[0] for answer in answers if answer[0] != "(")

print(outcomes)
assert min(outcomes[kind] for kind in ["committed", "created rule", "rejected"]) > 100
