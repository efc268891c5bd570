# Reviews

## 2027-01-08, at 02b2ad1

One bug, in time and memory. I saw no wrong verdict, lost record or panic.

### Bug: a one-row delete takes minutes and over 10 GB, and gives no answer

No two sections may have one room, unless that room is listed as shared. 20,000 sections are online.

```sh
{
  echo "create table sections (id int, room text, primary key (id));
    create table shared (room text, why text);
    insert into shared values ('Online', 'no seats');
    insert into sections values $(seq -s , -f "(%g, 'Online')" 20000);
    create rule own_room as select * from sections a join sections b on a.room = b.room
      where a.id <> b.id and not exists (select * from shared s where s.room = a.room);"
} | tmp/main tmp/flood                             # under a second
echo "delete from shared;" | tmp/main tmp/flood    # watch its memory, and be ready to stop it
```

- **Right answer:** `rejected: own_room has at least 1,000,000 violations`, in seconds. NOTES.md says
  that a rejection stops looking at a million matches, and README.md that a batch with hundreds of
  millions of violations still gets its rejection. The same delete gets that answer in 0.1 s and 51 MB
  in a batch that also drops the rule and creates it again.
- **What it did:** it had printed nothing when I stopped it, after 120 s and at 10.7 GB. With 2,000
  sections it answered in 4.4 s and 0.7 GB, and with 4,000 in 16 s and 2.7 GB, so 20,000 would need
  about 70 GB.

Valid batches meet the same growth. With that rule and 20,000 sections, I stopped each of these after
120 s, though a full run of the rule takes 0.1 s:
- Deleting one of two `shared` rows for 'Online', at 12.2 GB. It should print `committed: 1 deleted`.
- Inserting the sections after the rule is created, at 10.2 GB. NOTES.md allows that a large batch "may
  take longer than a full run", but says nothing of running out of memory.

### For the owner to decide

NOTES.md or README.md names each of these. I tried them, and they could hurt a user.
- **The order of a `from` can turn 0.1 s into minutes.** Take `from enrollments e, terms t, holds h
  where t.term = e.term and h.student = e.student and t.x = h.dept`, with 30,000 rows in each of the
  last two, all in one term. I stopped an insert of 30,000 enrollments after 100 s. With `h` written
  before `t` it took 0.1 s. Should plans take account of how many rows share a value?
- **A log that's cut between two records loses rules without a word.** With the log of registrar.sql
  cut to 663 bytes, the database opened with one of its three rules, no message and exit code 0. A cut
  inside a record gives a message, but exit code 0 too. Should such a database be refused?

### Also noticed
- `explain` adds a condition that nobody wrote. For `select * from t where b < 0` it prints
  `only if the new row has t.b < 0 and 1 > 0`. That's true, but puzzling.

### Tried, with nothing found
- About 87,000 random batches against SQLite, with nested rules on all three kinds, mixed with renames,
  new keys, added and dropped columns, rollbacks and reopening. Also test/random_rules.py and
  test/migrations.py with new seeds.
- Renames to words such as `count`, `to` and `column`, two tables trading names, comments and texts
  that look like names, and expressions at the depth limit.
- The registrar's rules on 1.4 million rows, a table of 360 MB, 40 joins and 26 nested subqueries.
- Flipped bytes in each log file, and each one cut or removed, before and after a checkpoint. A folder
  that's replaced during a run, reached by a link, or inside another database. A limit on file size.
- Twenty runs at once, three kinds of signal, lost output, a script cut short, and the program piped
  into itself.

## 2027-01-08, at 359ad69

The code is as it was for the review above, so that review's bug is still there. This one looked
elsewhere, and found two more, both about time. I saw no wrong verdict, lost record or panic.

### Bug: rejecting a one-row update takes over six minutes

A room can't have negative seats, and unless it's shared, no two of its sections may have one slot.
100,000 sections are in the shared room 'Online'.

```sh
{
  echo "create table rooms (name text, seats int, shared bool, primary key (name));
    create table sections (id int, room text, slot int, primary key (id));
    insert into rooms values ('Online', 0, true);
    insert into sections values $(seq -s , -f "(%g, 'Online', 0)" 100000);
    create rule sound_room as select * from rooms r where r.seats < 0 or (not r.shared and
      (select count(*) from sections a join sections b on a.slot = b.slot and a.id <> b.id
       where a.room = r.name and b.room = r.name) > 0);"
} | tmp/main tmp/guard                                # 0.1 s
echo "update rooms set seats = -1;" | tmp/main tmp/guard
```

- **Right answer:** `rejected: sound_room has 1 violation` and the room's record, in seconds. That
  record alone shows the violation, and the rule exempts a shared room from the count. With `--show 0`
  the verdict comes in 0.06 s. NOTES.md also says that a rejection stops looking at a million matches
  of a query.
- **What it did:** it took 380 s, in which no other run could use the database. The rejection then said
  that the count `is 9999900000`, and listed pairs of sections that break nothing. It took 14 s with
  20,000 sections, and 81 s with 50,000.

### Bug: a shell loop over a select's rows hangs for good, once the result is large

The loop runs the program again for each row. Nothing is written to the database.

```sh
echo "create table students (id int, name text, primary key (id));
  insert into students values $(seq -s , -f "(%g, 'A name of usual length')" 20000);" | tmp/main tmp/loop
echo "select * from students;" | tmp/main tmp/loop | while read -r row; do
  echo "select count(*) from students;" | tmp/main tmp/loop    # be ready to stop it
done
```

- **Right answer:** `(20000)` for each row, or at least an error and an exit. Runs "take turns", and the
  first has run its whole script. With 1,000 students the inner run answers at once, so a job like this
  works until its table grows.
- **What it did:** the first inner run never answered, and the outer one never ended. After 10 s it said
  `waiting for the lock`, and I stopped it at 60 s. 3,000 students, or about 100 KB of output, are enough.

### For the owner to decide
- **A rejection's time also multiplies with each level of subqueries.** NOTES.md settles that its output
  does. With nested sums over one group of 200,000 rows, rejecting one insert took 0.2 s at two levels,
  1.1 s at three and 11 s at four. Is that meant too?

### Also noticed
- One rule with a very long list slows every later run, even `select 1;`. With 5,000 tests such as
  `c <> 'C17'`, joined by `and` in parenthesized groups of 500, each run took 3.4 s. With 20,000,
  creating the rule took 70 s. The same 5,000 as `not (… or …)` took 0.2 s.
- Dropping a table frees nothing at first. After I dropped one of 2.25 million rows, the log still had
  51 MB, with the dropped texts in it, and `select 1;` took 0.6 s and 600 MB.

### Tried, with nothing found
- Rule 6, on 25,000 random linked rules from a new generator, with nested subqueries, `or`s, arithmetic,
  compound keys and constants that match unrelated rows. No check scanned, and adding unrelated rows
  never changed a `--trace` line.
- Databases made by four earlier releases, then migrated and renamed. The three from before migrations
  refused them afterward, as README.md says.
- One batch of 1.1, 2.2 and 4.4 GB, each reopened. 2,000 tables and rules, a table of 2,000 columns,
  200,000 statements in one batch or migration, thousands of rollbacks, and keys chosen to collide.
- A folder that already has someone's files called `log`, `log.0`, `log.1`, `log.end`, `log.torn` or
  `lock`. None was changed. Closed standard streams, and empty, swapped or `-` arguments.
- CRLF, NUL, quotes and `--` in texts and comments, through a rename and reopening, and `show schema`
  fed to a new database.
