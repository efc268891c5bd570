# Notes

## Rules that must always hold
1. A batch, even a migration, is accepted exactly when running every rule that it leaves, in full, on
   its final records finds nothing.
2. A change that can't break a rule never triggers that rule's check. That's judged by the rule's text
   and the changed row alone, and never by other rows or other rules. It follows equalities between
   columns, but does no other algebra, so it doesn't see that `a.x < b.x and b.x < 5` limits `a.x`, or
   that a new key leaves `a.id <> b.id` as it was.
3. A new rule takes effect only after the existing records pass it. In a migration, those are the
   final records.
4. A rejected batch changes nothing, and is answered with the records that show the violation. No part
   of one with a duplicate key is ever saved, whether it comes before the duplicate or after.
5. A batch, even a migration, is saved whole or not at all. One that was reported as committed is there
   after reopening, with the names that it gave to tables and rules. That holds through any crash, even
   one while space is given back.
6. A check starts from the changed rows and follows indexes, so unrelated rows don't add to its work.
   - This holds for every *linked* rule, and creating one over existing records follows its links too.
     A rule is linked if its own links connect all of its tables, and each subquery's links connect
     each of that subquery's tables to a table of a query around it.
   - A link is a whole `on` or `where`, or is joined to the rest of one only by `and`. It's either an
     equality made of one column from each of two tables, each mentioned once, any literals, `+` and
     `-`, or an `or` in which every alternative has a link between the same two tables.
   - A row is unrelated if no chain of the rule's equalities leads to it from a changed row. The only
     such row that a check may read is one that it looks up by its whole primary key, as for
     `r.name = 'Hall'`.
   - Loading the database isn't part of that work, and nor is building an index, which reads its table
     once in each run that needs it, and again after the table is altered.
   - Related rows can be many, so a large batch may take longer than a full run.
7. No change to a table ever changes what a rule means, in that run or after reopening.
8. A rename changes no record.
9. Runs on one database act as if one came after the other.

## Other rules
Writes and keys:
- An update works out every new value before it changes a row, so rows can trade keys in one update,
  though not in two.
- Only a batch's first duplicate key is reported, taking an insert's rows as written or selected, and
  for an update or a new key the old records in sorted order: first the row that holds the key, and
  then the other.
- An unknown name or a value of the wrong kind goes unnoticed in the rest of a batch with a duplicate
  key, even in a later row of the same insert. Bad syntax, a second `begin`, and a batch that never
  ends are still mistakes.
- A batch is judged and reported by its net changes. A delete and an insert of one key are an update,
  and a record that's there both before and after hasn't changed, however it got there.

Migrations:
- In a migration, an old record is compared with a new one as if it had been altered too. A delete
  and an insert are an update if they share any key that the table has from the second of them on.
- A batch is a migration even if it changes its tables and rules back. A rule that's dropped and
  created again is a new rule, even with the same text.
- A name that a rule only lists, as in `exists (select note from …)`, has to keep its meaning too.
- A new name clashes in a rule if a name there would become ambiguous, if an inner column or alias would
  hide it, or if two tables of one `from` would be called the same. A rule is never given a new alias or
  prefix to avoid that.
- An alias stays through a rename even if it's the table's own name, as in `from rooms rooms`.

Values and expressions:
- Arithmetic and sums are exact, and a sum of no rows is 0. Storing a result that doesn't fit in 64
  bits is a mistake. An `insert … select` reports that ahead of a duplicate key, even one in an earlier
  row.
- Texts compare by their bytes, and false is below true. All comparisons bind alike, from the left.
- An expression can be 1,000 levels deep. Each operator in a chain is a level.

Checks:
- A check or a full run may take time for each pair of rows that it joins, but not memory.
- Once a rule's checks have read 10,000 rows, and ten more for each trigger, they test each part of its
  condition that `and` joins as soon as they have that part's rows. So they skip the pairs that the rule
  lets off by one row, or by rows whose keys that one gives. `--trace` doesn't count those as suspects,
  and past 100,000 suspects it may count one more than once.
- A match that meets several alternatives of an `or` is one match, and `--trace` counts its row as
  read once. Of several `or`s that link the same two tables, the lookups follow only one.

Output:
- Results and violations are sorted by the records that they come from, column by column.
- A text prints as a script would write it, even if it has line breaks or terminal codes.
- A rejection names every rule that's broken, and shows whole records, whatever the rule selects.
- A rejection reads each match's condition from the left. A false left side ends an `and`, and a true
  one ends an `or`. Subqueries that this passes over are neither worked out nor shown, at any depth.
- A rejection stops looking at a million matches of a query. It then says "at least", and shows the
  first of those that it found.
- Since `--show` limits each query, a rejection's output and its time multiply with each level of
  subqueries that it shows.
- `explain` and rejections show a condition as it was compiled, such as `a >= b` for `not a < b`.
  An `only if` leaves out tests between literals, and repeats within an `and`, even mirrored ones and
  those that the rule has itself. A check that no row could then fire isn't listed.

Runs and files:
- A run reads its whole script before it waits for its turn.
- A run whose turn is over ends it before it prints any more. The statements that keep its turn are a
  write, a change of schema, and the `commit` of a batch that has either, unless they come after bad
  syntax, a misplaced `begin`, `commit` or `rollback`, or a rejection that ends the script.
- A run that's stopped has reported every batch that it saved, except perhaps the last.
- As a run ends its turn, it gives back the space of removed rows, if they make the log cost over
  twice what the rest would and 4 MB more, on disk or in memory. Even a run that only reads does so.
  If that fails, it says so on standard error, its exit code isn't changed, and the next run tries.
- A damaged log is refused. Damage at its very end can't be told from a write that a crash cut short,
  so that part is dropped, with a message on standard error. There's no message if a cut fell between
  two records.
