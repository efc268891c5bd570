# Rules that span tables

A registrar has rules that no single table can enforce. Nobody may enroll in a course without passing
its prerequisites, and no section may be larger than its room. Many edits can break such a rule: a new
enrollment, a corrected grade, a move to a smaller room. It's easy to forget one of them, and slow to
check every record after each.

This program is a small database that enforces such rules for you. You write each rule once, as a query
that must return nothing. You then send it batches of edits, and it either saves a batch to disk, or
rejects it and shows the records that would break a rule. It works out which edits could break each
rule, so it only checks those, starting from the rows that changed.

## Try it

In the project's folder, build the program with `stet build -o tmp/rules`. The script
[examples/registrar.sql](examples/registrar.sql) has five tables, a few records and three rules. This
one looks for sections that are larger than their rooms:

```sql
create rule room_size as
  select * from sections s join rooms r on r.name = s.room
  where (select count(*) from enrollments e where e.section = s.id and not e.waiting) > r.capacity;
```

Run that script to make a database in the folder `tmp/school`:

```console
$ tmp/rules tmp/school examples/registrar.sql
journal: log wasn't in tmp/school, so a new empty one was created there
created table rooms
created table sections
created table prerequisites
created table grades
created table enrollments
created rule prerequisite
created rule room_size
created rule credit_limit
committed: 11 inserted
```

The first line is a notice on standard error, and not a failure. A database is kept in a *log*, and the
folder had none yet. If you see that line for a database that should be there already, check the
folder's name.

The Attic has two seats, and both are taken, so a third student is turned away:

```console
$ echo "insert into enrollments values ('Cy', 2, false);" | tmp/rules tmp/school
rejected: room_size has 1 violation
  - sections s (id = 2, course = 'Calculus', room = 'Attic', credits = 4)
    rooms r (name = 'Attic', capacity = 2)
    (select count(*) from enrollments e where e.section = s.id and not e.waiting) is 3
      - enrollments e (student = 'Ann', section = 2, waiting = false)
      - enrollments e (student = 'Bo', section = 2, waiting = false)
      - enrollments e (student = 'Cy', section = 2, waiting = false)
```

A larger room can't break any rule, so none is checked. A smaller one could break `room_size`, so that
rule is checked for the one section in that room. `--trace` shows this:

```console
$ echo "update rooms set capacity = 3 where name = 'Attic';" | tmp/rules tmp/school --trace
skipped prerequisite
skipped room_size
skipped credit_limit
committed: 1 updated

$ echo "update rooms set capacity = 2 where name = 'Attic';" | tmp/rules tmp/school --trace
skipped prerequisite
checked room_size: 1 trigger, 1 suspect, 3 rows read
skipped credit_limit
committed: 1 updated
```

`explain` lists the edits that trigger a check of a rule, and how each check finds its *suspects*, which
are the only rows that the rule could newly return:

```console
$ echo "explain room_size;" | tmp/rules tmp/school
on sections s: an insert, or an update that changes s.room or changes s.id
  look up rooms r by name = s.room
on rooms r: an insert, or an update that changes r.name or lowers r.capacity
  look up sections s by room = r.name
on enrollments e: an insert, or an update that changes e.section or makes (not e.waiting) true
  only if the new row has not e.waiting
  look up sections s by id = e.section
  look up rooms r by name = s.room
then test each suspect
  look up enrollments e by section = s.id
```

## The command

`rules DATABASE [SCRIPT]` runs a script, or standard input, against the database in a folder, which
it creates if it's missing. It stops at a mistake, and at a rejection unless you pass `--keep-going`.
`--trace` says which rules each batch checked. A rejection lists 10 matches of each query, or as many
as `--show N` says. A script is UTF-8, and one byte-order mark at its very start is ignored.

It exits with 0 if everything was accepted, 1 after a rejection, 2 for a mistake in the script, and 3
if the database can't be read or written. A closed pipe, as after `| head`, stops the script partway
with 141. If output is lost in another way, the script goes on, and then exits with 101.

Runs on one database take turns. Once a run has no statement left that could change the database, it
ends its turn and goes on with the records as they were then. So you can pipe a select into a loop that
runs the program again. **A run that has changes left keeps its turn,** even while nobody is reading
its output. A loop over the output of `select …; update …;` can therefore hang, so make those two runs.

A duplicate key rejects its whole batch at once, and the two rows are shown. With `--keep-going`, the
rest of that batch is passed over in silence, and the script goes on after its `commit` or `rollback`.

| Statement | What it does |
|-|-|
| `create table t (a int, b text, c bool, primary key (a));` | With no primary key, the whole row is the key. |
| `alter table t add column d int default 0;` | Adds a last column, outside the key. Existing rows get the literal, and inserts still give every column. |
| `alter table t drop column d;` | Removes a column that isn't in the key. |
| `alter table t set primary key (a, b);` | Changes the key at once. A repeat is a duplicate key. |
| `alter table t rename column a to b;` | Renames a column, in the rules too. No column of the table may have the new name. |
| `alter table t rename to u;` | Renames a table, in the rules too. No table may have the new name. |
| `drop table t;` | Removes a table and its rows. |
| `create rule r as select …;` | Adds a rule, if the existing records pass it. |
| `drop rule r;` | Removes one. |
| `insert into t values (1, 'x', true), …;` | Adds rows. Outside a batch, this and each of the next three is a batch of its own. |
| `insert into t select …;` | Works out the whole result, and then inserts it in order. |
| `update t set a = a + 1, … where …;` | Changes the rows that match. |
| `delete from t where …;` | Removes the rows that match. |
| `begin; … commit;` or `begin; … rollback;` | A batch of writes, or a migration. Only its final state has to pass the rules, but keys are checked at each statement. |
| `select … from t x join u y on …, v where …;` | Selects `*`, expressions, `count(*)` or `sum(…)`. The `from` and `where` are optional. |
| `explain r;` | Lists a rule's checks. |
| `show schema;` | Lists the tables and rules. |

Expressions have `and`, `or`, `not`, `=`, `<>`, `<`, `<=`, `>`, `>=`, `+`, `-`, and the subqueries
`exists (select …)`, `(select count(*) …)` and `(select sum(…) …)`, which can nest. Names ignore case,
and `--` starts a comment. There are no nulls, outer joins or `group by`.

## Migrations

A batch that creates, alters or drops a table, or creates or drops a rule, is a *migration*. Each of
its statements sees what the earlier ones did. The rules that it leaves are judged at `commit`: new
ones in full, and old ones from the rows that were written. It's saved whole or not at all, and its
lines are held until then. [examples/terms.sql](examples/terms.sql) gives each section a term:

```console
$ tmp/rules tmp/school examples/terms.sql --trace
checked prerequisite: 2 triggers, 0 suspects, 0 rows read
checked room_size: 2 triggers, 2 suspects, 2 rows read
checked credit_limit: 2 triggers, 0 suspects, 0 rows read
checked clash in full
altered table sections
created rule clash
committed: migration
```

Altering or dropping a table is a mistake if a name in any rule would become unknown or ambiguous, or
would come to mean another column. To do it anyway, drop that rule first, and create its new form in
the same batch.

Rules follow a rename. Their text gets the new name in lower case, and keeps its aliases, spacing and
comments. A rename is only refused for a rule if the new name would clash there with another column or
an alias.

```console
$ echo "alter table rooms rename column capacity to seats; show schema;" | tmp/rules tmp/school | grep seats
create table rooms (name text, seats int, primary key (name));
  where (select count(*) from enrollments e where e.section = s.id and not e.waiting) > r.seats;
```

Each alteration, even a rename, builds its table again in memory, and the migration then saves all of
that table's rows, so it takes about as long as loading them did. A release from before migrations
refuses to open a database while its log has one.

## Copying a database

**A log that has lost its end opens at an earlier state, and may give no warning.** So a copy or a
restore that was cut short can lack rules as well as batches, and still look sound.

Copy the whole folder to a name that's not in use. Hold its lock meanwhile, which keeps runs out, and
only trust the copy if this succeeds:

```console
$ flock tmp/school/lock sh -c 'cp -R tmp/school tmp/backup && sync && diff -r tmp/school tmp/backup'

$ echo "select count(*) from enrollments;" | tmp/rules tmp/backup
(3)
```

Without `flock`, first make sure that no run is using the database. Restore in the same way, to a new
folder, and never over the files of an old one. Compare before you open either, since that can change
its files.

## How it works

1. [triggers](src/triggers.stet) works out which inserts, deletes and column changes could break a
   rule, down to the direction in which a column has to move.
2. [checks](src/checks.stet) gives each trigger a join that leads from the changed row to its suspects.
3. [inspection](src/inspection.stet) runs the checks that a batch's net changes fire, and tests the
   suspects on the final state as they're found. A long check takes [shortcuts](src/shortcuts.stet)
   past the rows that the rule lets off, such as all the sections of a shared room.
4. [engine](src/engine.stet) then appends the batch to a write-ahead log, or undoes it.

[migrations](src/migrations.stet) alters a batch's changes along with their table, so the same checks
serve there too.

Indexes are made automatically, and checks, new rules and selects all follow these *links*, from
either end and in subqueries too:
- An equality made of one column from each of two tables, any literals, `+` and `-`, such as
  `e.section = s.id` or `b.slot - a.slot = 1`.
- An `or` in which every alternative has a link between the same two tables, such as
  `a.room = b.room or a.teacher = b.teacher`. `explain` shows a lookup for each alternative, as in
  `look up sections b by room = a.room or by teacher = a.teacher`.

A link can be joined to other conditions by `and`. Any other join may scan a table for each changed
row, and `explain` then says `scan`. Those are joins only by:
- `<`, `<=`, `>`, `>=` or `<>`.
- An `or` with an alternative that has no link, such as `a.room = b.room or a.slot < b.slot`.
- An equality that has two columns of one table, or one of them twice, such as
  `b.slot = a.slot + a.length`. That finds b from a, but scans to find a from b.
- A negated `and` or `or`, such as `not (a.room <> b.room and a.teacher <> b.teacher)`.

Plans don't know how many rows share a value, so between two links they follow the order of the `from`.
**Write first the table that narrows most,** such as a student's holds before a term's sections.

Each run loads the database into memory, so put many batches in one script. With two million rows,
loading took about a second, and a thousand small batches half a second more. A run that drops or
deletes most of a database then writes the log afresh, so later runs only pay for what's left.

Each run also compiles every rule again. **A rule with thousands of tests joined by `and` can add
seconds to every run,** even one that only reads, and most of all if those tests have subqueries.

## What's proved, and what's tested

[NOTES.md](NOTES.md) has nine rules that must always hold. None is proved from end to end.

1. **A batch is accepted exactly when a full run of every rule finds nothing: partly proved.** It's
   proved, for any rule and any database, that the checks that a rule is compiled to can't miss a new
   violation, and that a batch is rejected exactly when a violation is found. Working out what a batch
   changed and running the checks are only tested.
2. **A harmless change triggers no check: only tested.**
3. **A new rule takes effect only after the records pass it: partly proved.** It's proved that one is
   saved only after a full run of it has found nothing. That run is only tested.
4. **A rejected batch changes nothing, and its records are shown: partly proved.** It's proved that a
   batch that's rejected for a violation isn't saved, and that a duplicate key leaves nothing of its
   batch to commit. Noticing a duplicate, undoing a batch in memory and showing its records are only
   tested.
5. **A committed batch survives a crash, whole: partly proved.** It's proved that a batch that changes
   anything is accepted only once the log has taken it, as a single entry. That the entry has all
   of an altered table, that it survives the crash, and that it's read back are only tested.
6. **Unrelated rows don't add to a check's work: only tested.** Rule 6 in NOTES.md has the exact terms.
7. **No change to a table changes what a rule means: checked on every such change.** The program looks
   up each name in each rule again, and it's proved that the change fails unless they all pass. Looking
   up names, and the rules' meaning after reopening, are only tested.
8. **A rename changes no record: proved in memory.** After reopening, it's only tested.
9. **Runs act as if one came after the other: only tested.**

Some smaller things are proved too. Comparisons, `+` and `-` are exact on numbers of any size, and an
index always lists exactly its table's rows. Altering a row keeps the values of the columns that are
left, though it's only tested that every row is carried over. Outside a batch, dropping a rule removes
that one and no other.

The proofs rely on the script being read correctly, which is only tested, and on the definition of a
full run in [meaning](src/meaning.stet). They say nothing about what's printed, about time or memory,
or about a run that panics. Nor do they cover writing the log afresh. Giving back space does that with
the opt-out `Wal.implement`, which lets [store](src/store.stet), and no other module, run the log
library's writer for itself.

The tests cover the rest in these ways:
- Random rules, batches and migrations are compared with a [plain model](src/plain.tests) on tables of
  up to four rows, and with SQLite and a [second model](test/migrations.py) on larger ones.
- For four typical rules, every one-row edit of every small database has to trigger a check only if it
  can break the rule.
- The [command's tests](src/command) run it on a simulated machine, with kills, power cuts, a failing
  disk and two runs at once. Those include faults during a checkpoint and while space is given back.
- The [scripts](test) run the built program on 100,000 enrollments, on rules with hundreds of millions
  of violations, and with output that nobody reads. They also limit its work, its memory and the size
  of its log, and run the examples on this page.

To check it all, run `stet prove --thorough`, and then `stet test --thorough --scripts`.
