# Notes

## Open questions
- **How far does "can't break a rule" go?** No program can decide that for every query. The engine
  judges a changed row by the rule's text and by that row's old and new values, and never by other
  rows or other rules. So a new room does trigger the check on room sizes, even if another rule says
  that no section can be waiting for that room. It follows equalities, but does no other algebra, so
  it doesn't see that `a.x < b.x and b.x < 5` limits `a.x`. A needless check only costs time.
- **Does every check have to be indexed?** Indexes only serve equalities, so rule 6 stops there. A
  rule that isn't linked is still accepted and enforced, but its checks may scan a table for each
  changed row, and `explain` then says `scan`. That includes joins by `or`, by `<`, and by arithmetic:
  `b.slot = a.slot + 1` finds b from a, but scans to find a from b.
- **Is a primary key a rule?** Here it isn't. A statement that leaves two rows with one key is an
  error at once, even if a later statement of its batch would have removed one of them.

## Rules that must always hold
1. A batch is accepted exactly when running every rule in full on its final state finds nothing.
2. A change that can't break a rule never triggers that rule's check.
3. A new rule takes effect only after the existing records pass it.
4. A rejected batch changes nothing, and is answered with the records that show the violation.
5. A batch that was reported as committed survives a crash, and no crash leaves half of a batch.
6. A check starts from the changed rows and follows indexes, so unrelated rows don't add to its work.
   - This holds for every *linked* rule. A link is an equality of two columns, such as
     `e.section = s.id`, that's a whole `on` or `where`, or is joined to the rest of one only by
     `and`. A rule is linked if its own links connect all of its tables, and each subquery's links
     connect each of that subquery's tables to a table of a query around it.
   - A row is unrelated if no chain of the rule's equalities leads to it from a changed row. The only
     such row that a check may read is one that it looks up by its whole primary key, as for
     `r.name = 'Hall'`.
   - Loading the database isn't part of that work, and nor is building an index, which reads its table
     once in each run that needs it.

## Other rules
- A batch is judged and reported by its net changes. A delete and an insert of one key are an update.
- An update works out every new value before it changes a row, so rows can trade keys.
- Arithmetic and sums are exact, and a sum of no rows is 0. Storing a result that doesn't fit in 64
  bits is a mistake.
- Texts compare by their bytes, and false is below true.
- Results and violations are sorted by the records that they come from, column by column.
- A rejection names every rule that's broken, and shows whole records, whatever the rule selects.
- An expression can be 1,000 levels deep. Each operator in a chain is a level.
- Runs on one database take turns, and a run reads its whole script before it waits for its turn.
- A damaged log is refused. Damage in its last record can't be told from a write that a crash cut
  short, so that record is dropped, with a message on standard error.
