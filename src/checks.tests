import ./fixtures { compile }

// Returns the side, alias and filter of each of a rule's checks.
fn filters(rest: Str) -> List<Text> {
  of_rule(Frozen.of(compile("select * from {rest}"))).map(check => {
    "{check.trigger.side.name} {check.trigger.source.alias}: {check.trigger.filter}"
  })
}

test "a condition on one table filters the changes of those that are joined to it" {
  rule = "sections s where s.id > 9 and not exists (select * from enrollments e where section = id)"
  expect filters(rule) == ["after s: s.id > 9", "before e: e.section > 9"]
  expect filters("rooms r, sections s where r.id = 7 and room = r.id")
    == ["after r: r.id = 7", "after s: s.room = 7"]
}

test "a rule that's plainly always kept has no checks" {
  expect filters("rooms where capacity > 0 and 1 = 2").is_empty()
  expect filters(
    "rooms r where exists (select * from sections s where room = r.id and (s.id < 1 and false))"
  ).is_empty()
}

test "a count that's compared with zero can only break a rule in one direction" {
  count = "(select count(*) from sections s where room = r.id)"
  for is_empty in ["{count} = 0", "0 = {count}"] {
    expect filters("rooms r where {is_empty}") == ["after r: true", "before s: true"]
  }

  for is_used in ["{count} <> 0", "0 <> {count}"] {
    expect filters("rooms r where {is_used}") == ["after r: true", "after s: true"]
  }

  expect filters("rooms r where {count} = 1").size == 3
}
