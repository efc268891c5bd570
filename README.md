# Rules that span tables

A storage engine whose rules are queries that must return nothing. It compiles each rule into small
indexed checks, one for each kind of change that could break it, and skips the other changes. A batch
is committed durably, or rejected with the records that show the violation.

## Try it

Build it with `stet build -o tmp/rules`. [examples/registrar.sql](examples/registrar.sql) has five
tables, a few records and three rules, such as this one:

```sql
create rule room_size as
  select * from sections s join rooms r on r.name = s.room
  where (select count(*) from enrollments e where e.section = s.id and not e.waiting) > r.capacity;
```

```console
$ tmp/rules tmp/school examples/registrar.sql | tail -n 1
committed: 11 inserted

$ echo "insert into enrollments values ('Cy', 2, false);" | tmp/rules tmp/school
rejected: room_size has 1 violation
  - sections s (id = 2, course = 'Calculus', room = 'Attic', credits = 4)
    rooms r (name = 'Attic', capacity = 2)
    (select count(*) from enrollments e where e.section = s.id and not e.waiting) is 3
      - enrollments e (student = 'Ann', section = 2, waiting = false)
      - enrollments e (student = 'Bo', section = 2, waiting = false)
      - enrollments e (student = 'Cy', section = 2, waiting = false)

$ echo "update rooms set capacity = 3 where name = 'Attic';" | tmp/rules tmp/school --trace
skipped prerequisite
skipped room_size
skipped credit_limit
committed: 1 updated

$ echo "update rooms set capacity = 2 where name = 'Attic';" | tmp/rules tmp/school --trace
skipped prerequisite
checked room_size: 1 trigger, 1 suspect, 3 rows read
skipped credit_limit
committed: 1 updated

$ echo "explain room_size;" | tmp/rules tmp/school
on sections s: an insert, or an update that changes s.room or changes s.id
  look up rooms r by name = s.room
on rooms r: an insert, or an update that changes r.name or lowers r.capacity
  look up sections s by room = r.name
on enrollments e: an insert, or an update that changes e.section or makes (not e.waiting) true
  only if the new row has not e.waiting
  look up sections s by id = e.section
  look up rooms r by name = s.room
then test each suspect
  look up enrollments e by section = s.id
```

## The command

`rules DATABASE [SCRIPT]` runs a script, or standard input, against the database in a folder, which
it creates if it's missing. It stops at a mistake, and at a rejection unless you pass `--keep-going`.
`--trace` says which rules each batch checked. A rejection lists 10 matches of each query, or as many
as `--show N` says.

It exits with 0 if everything was accepted, 1 after a rejection, 2 for a mistake in the script
(including a duplicate key), and 3 if the database can't be read or written.

| Statement | What it does |
|-|-|
| `create table t (a int, b text, c bool, primary key (a));` | With no primary key, the whole row is the key. |
| `create rule r as select …;` | Adds a rule, if the existing records pass it. |
| `drop rule r;` | Removes one. |
| `insert into t values (1, 'x', true), …;` | Outside a batch, each of these three is a batch of its own. |
| `update t set a = a + 1, … where …;` | |
| `delete from t where …;` | |
| `begin; … commit;` or `begin; … rollback;` | A batch of writes. Only its final state has to pass the rules. |
| `select … from t x join u y on …, v where …;` | Selects `*`, expressions, `count(*)` or `sum(…)`. The `from` and `where` are optional. |
| `explain r;` | Lists a rule's checks. |
| `show schema;` | Lists the tables and rules. |

Expressions have `and`, `or`, `not`, `=`, `<>`, `<`, `<=`, `>`, `>=`, `+`, `-`, and the subqueries
`exists (select …)`, `(select count(*) …)` and `(select sum(…) …)`, which can nest. Names ignore case,
and `--` starts a comment. There are no nulls, outer joins or `group by`.

## How it works

1. [triggers](src/triggers.stet) works out which inserts, deletes and column changes could break a
   rule, down to the direction in which a column has to move.
2. [checks](src/checks.stet) gives each trigger a join that leads from the changed row to *suspects*,
   the only rows that the rule could newly return.
3. [inspection](src/inspection.stet) runs the checks that a batch's net changes fire, and tests the
   suspects on the final state.
4. [engine](src/engine.stet) then appends the batch to a write-ahead log, or undoes it.

Indexes are made automatically, for equalities. A table that no equality links to the changed row is
scanned, and `explain` says so. Each run loads the database into memory, so put many batches in one
script. With two million rows, loading took about a second, and a thousand small batches half a
second more.

## What's proved, and what's tested

Proved:
- For every rule and every database, a batch that fires none of a rule's triggers can't add to that
  rule's violations. [meaning](src/meaning.stet) defines what a full run of a rule finds. This covers
  step 1 above. Turning a rule's text into a query is only tested, and so is the further skipping
  that step 2 does by following equalities.
- A batch is saved only if its checks reported no violation, and a rejected one is never saved.
- A batch that changes anything is accepted only once the log has taken it, as a single record.
- A new rule is saved only if a full run of it reported nothing, and one that's refused leaves the
  rules as they were.

Only tested:
- A batch or a new rule is rejected for exactly the violations that a full run finds. That's compared
  with a plain model on random rules and batches, and with SQLite on the registrar's.
- Harmless changes trigger no check. For four typical rules, that's tried on every one-row edit of
  every small database. [NOTES.md](NOTES.md) says where the analysis stops.
- Unrelated rows don't add to a check's work.
- A rejected batch is undone, and a committed one reads back, even after a checkpoint.
- A kill, a power cut or a failing disk leaves the old state or the new one, and two runs at once act
  as if one came after the other. Crashes during a checkpoint are left to the log library's own tests.
