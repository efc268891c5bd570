# Rules that span tables

A storage engine whose rules are queries that must return nothing. It compiles each rule into small
indexed checks, one for each kind of change that could break it, and skips the other changes. A batch
is committed durably, or rejected with the records that show the violation.

## Try it

Build it with `stet build -o tmp/rules`. [examples/registrar.sql](examples/registrar.sql) has five
tables, a few records and three rules, such as this one:

```sql
create rule room_size as
  select * from sections s join rooms r on r.name = s.room
  where (select count(*) from enrollments e where e.section = s.id and not e.waiting) > r.capacity;
```

```console
$ tmp/rules tmp/school examples/registrar.sql | tail -n 1
committed: 11 inserted

$ echo "insert into enrollments values ('Cy', 2, false);" | tmp/rules tmp/school
rejected: room_size has 1 violation
  - sections s (id = 2, course = 'Calculus', room = 'Attic', credits = 4)
    rooms r (name = 'Attic', capacity = 2)
    (select count(*) from enrollments e where e.section = s.id and not e.waiting) is 3
      - enrollments e (student = 'Ann', section = 2, waiting = false)
      - enrollments e (student = 'Bo', section = 2, waiting = false)
      - enrollments e (student = 'Cy', section = 2, waiting = false)

$ echo "update rooms set capacity = 3 where name = 'Attic';" | tmp/rules tmp/school --trace
skipped prerequisite
skipped room_size
skipped credit_limit
committed: 1 updated

$ echo "update rooms set capacity = 2 where name = 'Attic';" | tmp/rules tmp/school --trace
skipped prerequisite
checked room_size: 1 trigger, 1 suspect, 3 rows read
skipped credit_limit
committed: 1 updated

$ echo "explain room_size;" | tmp/rules tmp/school
on sections s: an insert, or an update that changes s.room or changes s.id
  look up rooms r by name = s.room
on rooms r: an insert, or an update that changes r.name or lowers r.capacity
  look up sections s by room = r.name
on enrollments e: an insert, or an update that changes e.section or makes (not e.waiting) true
  only if the new row has not e.waiting
  look up sections s by id = e.section
  look up rooms r by name = s.room
then test each suspect
  look up enrollments e by section = s.id
```

## The command

`rules DATABASE [SCRIPT]` runs a script, or standard input, against the database in a folder, which
it creates if it's missing. It stops at a mistake, and at a rejection unless you pass `--keep-going`.
`--trace` says which rules each batch checked. A rejection lists 10 matches of each query, or as many
as `--show N` says. A script is UTF-8, and one byte-order mark at its very start is ignored.

It exits with 0 if everything was accepted, 1 after a rejection, 2 for a mistake in the script, and 3
if the database can't be read or written. A closed pipe, as after `| head`, stops the script partway
with 141. If output is lost in another way, the script goes on, and then exits with 101.

Runs on one database take turns. Once a run has no statement left that could change the database, it
ends its turn and goes on with the records as they were then. So you can pipe a select into a loop that
runs the program again. **A run that has changes left keeps its turn,** even while nobody is reading
its output. A loop over the output of `select …; update …;` can therefore hang, so make those two runs.

A duplicate key rejects its whole batch at once, and the two rows are shown. With `--keep-going`, the
rest of that batch is passed over in silence, and the script goes on after its `commit` or `rollback`.

| Statement | What it does |
|-|-|
| `create table t (a int, b text, c bool, primary key (a));` | With no primary key, the whole row is the key. |
| `alter table t add column d int default 0;` | Adds a last column, outside the key. Existing rows get the literal, and inserts still give every column. |
| `alter table t drop column d;` | Removes a column that isn't in the key. |
| `alter table t set primary key (a, b);` | Changes the key at once. A repeat is a duplicate key. |
| `alter table t rename column a to b;` | Renames a column, in the rules too. No column of the table may have the new name. |
| `alter table t rename to u;` | Renames a table, in the rules too. No table may have the new name. |
| `drop table t;` | Removes a table and its rows. |
| `create rule r as select …;` | Adds a rule, if the existing records pass it. |
| `drop rule r;` | Removes one. |
| `insert into t values (1, 'x', true), …;` | Outside a batch, each of these four is a batch of its own. |
| `insert into t select …;` | Works out the whole result, and then inserts it in order. |
| `update t set a = a + 1, … where …;` | |
| `delete from t where …;` | |
| `begin; … commit;` or `begin; … rollback;` | A batch of writes, or a migration. Only its final state has to pass the rules, but keys are checked at each statement. |
| `select … from t x join u y on …, v where …;` | Selects `*`, expressions, `count(*)` or `sum(…)`. The `from` and `where` are optional. |
| `explain r;` | Lists a rule's checks. |
| `show schema;` | Lists the tables and rules. |

Expressions have `and`, `or`, `not`, `=`, `<>`, `<`, `<=`, `>`, `>=`, `+`, `-`, and the subqueries
`exists (select …)`, `(select count(*) …)` and `(select sum(…) …)`, which can nest. Names ignore case,
and `--` starts a comment. There are no nulls, outer joins or `group by`.

## Migrations

A batch that creates, alters or drops a table, or creates or drops a rule, is a *migration*. Each of
its statements sees what the earlier ones did. The rules that it leaves are judged at `commit`: new
ones in full, and old ones from the rows that were written. It's saved whole or not at all, and its
lines are held until then. [examples/terms.sql](examples/terms.sql) gives each section a term:

```console
$ tmp/rules tmp/school examples/terms.sql --trace
checked prerequisite: 2 triggers, 0 suspects, 0 rows read
checked room_size: 2 triggers, 2 suspects, 2 rows read
checked credit_limit: 2 triggers, 0 suspects, 0 rows read
checked clash in full
altered table sections
created rule clash
committed: migration
```

Altering or dropping a table is a mistake if a name in any rule would become unknown or ambiguous, or
would come to mean another column. To do it anyway, drop that rule first, and create its new form in
the same batch.

Rules follow a rename. Their text gets the new name in lower case, and keeps its aliases, spacing and
comments. A rename is only refused for a rule if the new name would clash there with another column or
an alias.

```console
$ echo "alter table rooms rename column capacity to seats; show schema;" | tmp/rules tmp/school | grep seats
create table rooms (name text, seats int, primary key (name));
  where (select count(*) from enrollments e where e.section = s.id and not e.waiting) > r.seats;
```

Each alteration, even a rename, builds its table again in memory, and the migration then saves all of
that table's rows, so it takes about as long as loading them did. A release from before migrations
refuses to open a database while its log has one.

## Copying a database

**A log that has lost its end opens at an earlier state, and may give no warning.** So a copy or a
restore that was cut short can lack rules as well as batches, and still look sound.

Copy the whole folder to a name that's not in use. Hold its lock meanwhile, which keeps runs out, and
only trust the copy if this succeeds:

```console
$ flock tmp/school/lock sh -c 'cp -R tmp/school tmp/backup && sync && diff -r tmp/school tmp/backup'

$ echo "select count(*) from enrollments;" | tmp/rules tmp/backup
(3)
```

Without `flock`, first make sure that no run is using the database. Restore in the same way, to a new
folder, and never over the files of an old one. Compare before you open either, since that can change
its files.

## How it works

1. [triggers](src/triggers.stet) works out which inserts, deletes and column changes could break a
   rule, down to the direction in which a column has to move.
2. [checks](src/checks.stet) gives each trigger a join that leads from the changed row to *suspects*,
   the only rows that the rule could newly return.
3. [inspection](src/inspection.stet) runs the checks that a batch's net changes fire, and tests the
   suspects on the final state as they're found. A long check takes [shortcuts](src/shortcuts.stet)
   past the rows that the rule lets off, such as all the sections of a shared room.
4. [engine](src/engine.stet) then appends the batch to a write-ahead log, or undoes it.

[migrations](src/migrations.stet) alters a batch's changes along with their table, so the same checks
serve there too.

Indexes are made automatically, and checks, new rules and selects all follow these *links*, from
either end and in subqueries too:
- An equality made of one column from each of two tables, any literals, `+` and `-`, such as
  `e.section = s.id` or `b.slot - a.slot = 1`.
- An `or` in which every alternative has a link between the same two tables, such as
  `a.room = b.room or a.teacher = b.teacher`. `explain` shows a lookup for each alternative, as in
  `look up sections b by room = a.room or by teacher = a.teacher`.

A link can be joined to other conditions by `and`. Any other join may scan a table for each changed
row, and `explain` then says `scan`. Those are joins only by:
- `<`, `<=`, `>`, `>=` or `<>`.
- An `or` with an alternative that has no link, such as `a.room = b.room or a.slot < b.slot`.
- An equality that has two columns of one table, or one of them twice, such as
  `b.slot = a.slot + a.length`. That finds b from a, but scans to find a from b.
- A negated `and` or `or`, such as `not (a.room <> b.room and a.teacher <> b.teacher)`.

Plans don't know how many rows share a value, so between two links they follow the order of the `from`.
**Write first the table that narrows most,** such as a student's holds before a term's sections.

Each run loads the database into memory, so put many batches in one script. With two million rows,
loading took about a second, and a thousand small batches half a second more. A run that drops or
deletes most of a database then writes the log afresh, so later runs only pay for what's left.

## What's proved, and what's tested

The main rule is that a batch is accepted exactly when a full run of every rule finds nothing. One part
of that is proved: the checks that a rule is compiled to can't miss a new violation, for any rule and
any database. [meaning](src/meaning.stet) defines what a full run finds.

These jobs are only tested, and the proofs below rely on them:
- **Reading a script:** parsing it, looking up its names, rewriting conditions such as `not a < b`, and
  telling whether it has a change left.
- **Finding violations:** working out a batch's net changes, and running checks with their shortcuts,
  subqueries and full runs. The proofs would allow code that never finds a violation, or that finds a
  false one.
- **Undoing** a batch that's rejected or rolled back.
- **The files:** the log, checkpoints, and reading tables, records and rules back on reopening.
- **All that's printed,** including the records that a rejection shows.

Nothing is proved about time or memory, or about a run that panics.

| Proved | Also only tested |
|-|-|
| A batch that triggers none of a rule's checks adds no violation of it. An ordinary batch skips a rule only then. | That harmless changes trigger no check. |
| For each violation that a batch adds, some changed row triggers a check whose planned lookups lead to it. | |
| A query's planned lookups and tests let through exactly the rows that meet its condition, even with arithmetic or an `or` in a link. | That the lookups come in an order that works, and that a row which several of them find counts once. |
| Comparisons, `+` and `-` give the exact answer, on numbers of any size. | `and`, `or`, `not`, counts and sums, as a query runs. |
| An index always lists exactly its table's rows, each under its own values. | Reading rows out of an index. |
| An ordinary batch is judged whole, against every rule. It's rejected exactly when a violation is found, and then nothing is saved. | |
| An ordinary batch that changes anything is accepted only once the log has taken a single entry, with exactly the changes that were judged. | |
| A statement that meets a duplicate key is rejected, and leaves nothing of its batch to commit. The rest of that batch isn't run. | Noticing the duplicate, and the loop that goes through a script's statements. |
| Outside a batch, a new rule is saved and takes effect only if a full run of it found nothing. One that's refused leaves the rules as they were. | |
| Outside a batch, dropping a rule removes the named one and no other, both at once and when the log is replayed. | |
| A migration is judged against every rule that it leaves, with a full run of each new one. It's rejected exactly when a violation is found, and then nothing is saved. | That it creates and drops the right rules, and that old rules are checked from the right changes after an alteration. |
| A migration is accepted only once the log has taken a single entry. That has each table's changes or all of its rows, and the text of each rule that's new or that a rename has changed. | That an altered or renamed table is saved whole. |
| Replaying a migration keeps every rule that its entry doesn't list as dropped. | That the list is right, and that the rules in the entry come back. A rename saves the first rule that it rewrites, and every later one, as dropped and created again. |
| In an altered row, an added column has its default, and each other column that's left has the value that it had. | That the right column is added or dropped, that every row is carried over, and the key. |
| In memory, a rename leaves every table in its place, with its records, its kinds and its key. Every rule keeps its name and its place. | That the right table or column gets the new name, the rules' new text, and that no check is triggered. That the records and names are the same after reopening. |

Checked as the program runs:
- After a table is altered or dropped, each name in each rule still refers to the same table of the
  same `from`, and after a rename to the same column too. It's proved that no such statement succeeds
  without passing this check. Reopening repeats it, except for the rules that a rename saved again,
  which are just compiled from their new text.
- Each compiled query has its tables numbered in the way that the proofs assume.

Tested:
- A batch or a new rule is rejected for exactly the violations that a full run finds, with the right
  records and subquery values, and the tables then hold what they should. That's compared with a
  [plain model](src/plain.tests) on random tables, rules and batches: up to nine rules at once, every
  kind of column, compound keys and up to three tables to a query, through drops, rollbacks,
  migrations, checkpoints and reopening. Its tables have at most four rows. The registrar's rules,
  and random ones on larger tables, are also compared with SQLite. The registrar's are run on 100,000
  enrollments.
- Random migrations are accepted, rejected or refused as a [second model](test/migrations.py) says, and
  leave the tables, keys, records and rules that it does, in that run and the next. SQLite tells it
  what each name in a rule means, runs the rules, and rewrites them for a rename. A table of 100,000
  rows is migrated too.
- A search finds what `meaning` defines, on random rules.
- Harmless changes trigger no check. For four typical rules, that's tried on every one-row edit of
  every small database. Mirroring or negating a random rule's comparisons, to say the same thing,
  doesn't change what triggers it. [NOTES.md](NOTES.md) says where the analysis stops.
- If links connect all of a rule's tables, its checks scan nothing, and unrelated rows don't add to
  their work. That's tried on random rules with every kind of link, on ones whose constants match
  unrelated rows, and on timetables of 50,000 sections. Rule 6 in NOTES.md has the exact terms.
- Of random batches, just those with no duplicate key are kept, in that run and the next.
- Under nested totals over one large group, a batch's work grows in step with its rows. A batch or a
  rule with hundreds of millions of violations still gets its rejection.
- Rules on millions of pairs of rows take little memory. If one lets pairs off by either of their rows,
  a batch's work grows in step with the rows. Shortcuts find the same violations as the plain model.
- A kill, a power cut or a failing disk leaves the old state or the new one, and loses no batch that
  was reported as committed, even during a checkpoint or while space is given back. It leaves no half
  of a migration either.
- However rows are removed, the log stays within a few times the size of a fresh one.
- Two runs at once act as if one came after the other. One that has no change left keeps no other
  waiting while its output is unread.
