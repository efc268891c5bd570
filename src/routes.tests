import ./draws { Draws }
import ./fixtures { rule_of, tables_with }
import ./search { Match, prepare }

test "a walk finds the same suspects as the whole join" (seed: u32) {
  var draw = Draws(seed)
  state = draw.state()
  var tables = tables_with(draw.shapes, state)
  rule = rule_of(draw.rule().select(), tables)
  for check in rule.checks {
    prepare(edit tables, check.plan)
    start = check.trigger.source
    var finder = Search(tables)
    var walk = Walk(merges(rule.query, start, check.plan), memo_limit: each(1, 100))
    var joined = Set<Match>(), walked = Set<Match>()
    for _, row in tables[start.table].rows {
      finder.fill(start.slot, row)
      finder.for_each(check.plan, (edit found) => joined.add(found.current(rule.query)))
      _ = walk.visit(edit finder, check.plan, (edit found) => {
        walked.add(found.current(rule.query))
        true
      })
    }

    expect (rule.text, walked) == (rule.text, joined)
  }
}
