# Notes

## Open questions
- **How far does "can't break a rule" go?** No program can decide that for every query. The engine
  judges a changed row by the rule's text and by that row's old and new values, and never by other
  rows or other rules. So a new room does trigger the check on room sizes, even if another rule says
  that no section can be waiting for that room.
- **Is a primary key a rule?** Here it isn't. A statement that leaves two rows with one key is an
  error at once, even if a later statement of its batch would have removed one of them.

## Rules that must always hold
1. A batch is accepted exactly when running every rule in full on its final state finds nothing.
2. A change that can't break a rule never triggers that rule's check.
3. A new rule takes effect only after the existing records pass it.
4. A rejected batch changes nothing, and is answered with the records that show the violation.
5. A batch that was reported as committed survives a crash, and no crash leaves half of a batch.
6. A check starts from the changed rows and follows indexes, so unrelated rows don't add to its work.
