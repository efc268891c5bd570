import ./draws { Draws }
import ./fixtures { rule_of, tables_with }
import ./probes { Records }
import ./queries { Query, always }
import ./search { Match, prepare, prepare_expr }

// With shortcuts, it only has to find the suspects that are violations.
test "a walk finds the same suspects as the whole join" (seed: u32) {
  (memo_limit, takes_shortcuts) = (each(1, 100), each(false, true))
  limits = Limits {
    memo_entries: memo_limit,
    plain_reads: if takes_shortcuts { 0 } else { Int.max_value() },
  }

  var draw = Draws(seed)
  state = draw.state()
  var tables = tables_with(draw.shapes, state)
  rule = rule_of(draw.rule().select(), tables)
  wanted = Query {
    ..rule.query.value,
    condition: if takes_shortcuts { rule.query.condition } else { always },
  }

  prepare_expr(edit tables, wanted.condition)
  for check in rule.checks {
    prepare(edit tables, check.plan)
    start = check.trigger.source
    var finder = Search(tables), tester = Search(tables), walker = Search(tables)
    var joined = Set<Match>()
    unchanged = wanted.sources.map(_ => Map<Row, Row?>())
    var examiner = Examiner(wanted, unchanged, Search.for_check(Records { tables }, memo_limit))
    starts = tables[start.table].rows.values()
    for row in starts {
      finder.fill(start.slot, row)
      finder.for_each(check.plan, (edit found) => {
        tester.fill_match(wanted, found.current(wanted))
        if tester.passes([wanted.condition]) { joined.add(found.current(wanted)) }
      })
    }

    expect run(check, starts, limits, edit walker, edit examiner)
    expect (rule.text, Set.of(examiner.violations())) == (rule.text, joined)
  }
}
