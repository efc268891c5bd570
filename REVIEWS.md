# Reviews

## 2027-01-08, at 02b2ad1

One bug, in time and memory. I saw no wrong verdict, lost record or panic.

### Bug: a one-row delete takes minutes and over 10 GB, and gives no answer

No two sections may have one room, unless that room is listed as shared. 20,000 sections are online.

```sh
{
  echo "create table sections (id int, room text, primary key (id));
    create table shared (room text, why text);
    insert into shared values ('Online', 'no seats');
    insert into sections values $(seq -s , -f "(%g, 'Online')" 20000);
    create rule own_room as select * from sections a join sections b on a.room = b.room
      where a.id <> b.id and not exists (select * from shared s where s.room = a.room);"
} | tmp/main tmp/flood                             # under a second
echo "delete from shared;" | tmp/main tmp/flood    # watch its memory, and be ready to stop it
```

- **Right answer:** `rejected: own_room has at least 1,000,000 violations`, in seconds. NOTES.md says
  that a rejection stops looking at a million matches, and README.md that a batch with hundreds of
  millions of violations still gets its rejection. The same delete gets that answer in 0.1 s and 51 MB
  in a batch that also drops the rule and creates it again.
- **What it did:** it had printed nothing when I stopped it, after 120 s and at 10.7 GB. With 2,000
  sections it answered in 4.4 s and 0.7 GB, and with 4,000 in 16 s and 2.7 GB, so 20,000 would need
  about 70 GB.

Valid batches meet the same growth. With that rule and 20,000 sections, I stopped each of these after
120 s, though a full run of the rule takes 0.1 s:
- Deleting one of two `shared` rows for 'Online', at 12.2 GB. It should print `committed: 1 deleted`.
- Inserting the sections after the rule is created, at 10.2 GB. NOTES.md allows that a large batch "may
  take longer than a full run", but says nothing of running out of memory.

### For the owner to decide

NOTES.md or README.md names each of these. I tried them, and they could hurt a user.
- **The order of a `from` can turn 0.1 s into minutes.** Take `from enrollments e, terms t, holds h
  where t.term = e.term and h.student = e.student and t.x = h.dept`, with 30,000 rows in each of the
  last two, all in one term. I stopped an insert of 30,000 enrollments after 100 s. With `h` written
  before `t` it took 0.1 s. Should plans take account of how many rows share a value?
- **A log that's cut between two records loses rules without a word.** With the log of registrar.sql
  cut to 663 bytes, the database opened with one of its three rules, no message and exit code 0. A cut
  inside a record gives a message, but exit code 0 too. Should such a database be refused?

### Also noticed
- `explain` adds a condition that nobody wrote. For `select * from t where b < 0` it prints
  `only if the new row has t.b < 0 and 1 > 0`. That's true, but puzzling.

### Tried, with nothing found
- About 87,000 random batches against SQLite, with nested rules on all three kinds, mixed with renames,
  new keys, added and dropped columns, rollbacks and reopening. Also test/random_rules.py and
  test/migrations.py with new seeds.
- Renames to words such as `count`, `to` and `column`, two tables trading names, comments and texts
  that look like names, and expressions at the depth limit.
- The registrar's rules on 1.4 million rows, a table of 360 MB, 40 joins and 26 nested subqueries.
- Flipped bytes in each log file, and each one cut or removed, before and after a checkpoint. A folder
  that's replaced during a run, reached by a link, or inside another database. A limit on file size.
- Twenty runs at once, three kinds of signal, lost output, a script cut short, and the program piped
  into itself.
