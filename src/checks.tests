import ./draws { Draws }
import ./fixtures { compile, perform, rule_of, tables_with }
import ./plain { Assertion, Formula }

// Returns the side, alias and filter of each of a rule's checks.
fn filters(rest: Str) -> List<Text> {
  of_rule(Frozen.of(compile("select * from {rest}"))).map(check => {
    "{check.trigger.side.name} {check.trigger.source.alias}: {check.trigger.filter}"
  })
}

test "a condition on one table filters the changes of those that are joined to it" {
  rule = "sections s where s.id > 9 and not exists (select * from enrollments e where section = id)"
  expect filters(rule) == ["after s: s.id > 9", "before e: e.section > 9"]
  expect filters("rooms r, sections s where r.id = 7 and room = r.id")
    == ["after r: r.id = 7", "after s: s.room = 7"]
}

test "a rule that's plainly always kept has no checks" {
  expect filters("rooms where capacity > 0 and 1 = 2").is_empty()
  expect filters(
    "rooms r where exists (select * from sections s where room = r.id and (s.id < 1 and false))"
  ).is_empty()
}

test "a count that's compared with zero can only break a rule in one direction" {
  count = "(select count(*) from sections s where room = r.id)"
  for is_empty in ["{count} = 0", "0 = {count}"] {
    expect filters("rooms r where {is_empty}") == ["after r: true", "before s: true"]
  }

  for is_used in ["{count} <> 0", "0 <> {count}"] {
    expect filters("rooms r where {is_used}") == ["after r: true", "after s: true"]
  }

  expect filters("rooms r where {count} = 1").size == 3
}

test "a negated literal counts as a literal" {
  expect filters("rooms where exists (select * from sections) <> (not true)")
    == ["after rooms: true", "after sections: true"]
}

test "`not c` and `c = false` give the same checks, even if c is a column under two `not`s" {
  rule = "enrollments a, enrollments b where a.waiting < b.waiting and"
  expect filters("{rule} (not not b.waiting) = false") == filters("{rule} not not not b.waiting")
}

table Comparison | symbol: Str | mirror: Str | opposite: Str {
  equal          | "="         | "="         | "<>"
  unequal        | "<>"        | "<>"        | "="
  less           | "<"         | ">"         | ">="
  at_most        | "<="        | ">="        | ">"
  greater        | ">"         | "<"         | "<="
  at_least       | ">="        | "<="        | "<"
}

// Writes each comparison, negation and `exists` in one of the ways that mean the same.
fn respelled(edit draw: Draws, formula: Formula) -> Formula {
  match formula {
    :literal(_, _) | :column(_, _) => formula
    :operation(symbol, first, second) => {
      (left, right) = (respelled(edit draw, first), respelled(edit draw, second))
      comparison = Comparison.all.first_where(known => known.symbol == symbol)
        else return :operation(symbol, left, right)
      condition: Formula = match draw.below(3) {
        0 => :operation(symbol, left, right)
        1 => :operation(comparison.mirror, right, left)
        else => :negated(:operation(comparison.opposite, left, right))
      }

      padded(edit draw, condition)
    }
    :negated(inner) => :negated(respelled(edit draw, inner))
    :exists(tables, condition) => {
      found = Formula.exists(tables, respelled(edit draw, condition))
      padded(edit draw, found)
    }
    :count(tables, condition) => :count(tables, respelled(edit draw, condition))
    :sum(tables, condition, amount) =>
      :sum(tables, respelled(edit draw, condition), respelled(edit draw, amount))
  }
}

fn padded(edit draw: Draws, condition: Formula) -> Formula {
  (no, yes) = (Formula.literal(:bool, 0), Formula.literal(:bool, 1))
  match draw.below(8) {
    0 => :operation("=", condition, yes)
    1 => :operation("<>", no, condition)
    2 => :operation("=", no, :negated(condition))
    3 => :negated(:operation("<>", condition, yes))
    4 => :negated(:negated(condition))
    else => condition
  }
}

test "two spellings of a rule are triggered by the same changes" (seed: u32) {
  var draw = Draws(seed)
  var state = draw.state()
  var tables = tables_with(draw.shapes, state)
  drawn = draw.rule()
  other = Assertion { ..drawn, condition: respelled(edit draw, drawn.condition) }
  rules = [drawn, other].map(rule => rule_of(rule.select(), tables))
  for _ in 0..20 {
    write = draw.edit_of_one(edit state)
    changes = perform(edit tables, [write])
    firings = rules.map(rule => rule.checks.sum(check => check.starts(changes).size))
    story = "{rules[0].text} {rules[1].text} {write}"
    expect (story, firings[1]) == (story, firings[0])
  }
}
