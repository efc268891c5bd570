import ./fixtures { compile }

fn steps_of(rest: Str) -> List<Text> {
  compile("select * from {rest}").plan.steps
    .map(step => { "{step}" + step.tests.map(test => " if {test}").join("") })
}

test "a join starts from a known key, and tests each condition as soon as it can" {
  expect steps_of("rooms r, sections s where r.id = s.room and 7 = s.id and s.course > 'a'")
    == ["look up sections s by id = 7 if s.course > 'a'", "look up rooms r by id = s.room"]
}

test "a join is preferred to a constant" {
  expect steps_of(
    "rooms r, enrollments e, sections s where r.id = 1 and waiting = true and section = s.id and room = r.id"
  )
    == [
      "look up rooms r by id = 1",
      "look up sections s by room = r.id",
      "look up enrollments e by section = s.id, waiting = true",
    ]
}

test "an equality that the lookup doesn't use is still tested" {
  expect steps_of("rooms r where id = 1 and id = 2 and capacity = 3")
    == ["look up rooms r by id = 1 if r.id = 2 if r.capacity = 3"]
  expect steps_of("rooms r where id = capacity") == ["scan rooms r if r.id = r.capacity"]
}

// Returns how a section is found from a room.
fn step_for(condition: Str) -> Text {
  steps_of("rooms r, sections s where r.id = 1 and ({condition})")[1]
}

test step_for {
  "s.room + 1 = r.id"       => "look up sections s by room = r.id - 1"
  "s.room - r.id = 1"       => "look up sections s by room = 1 + r.id"
  "5 = r.id - (2 + s.room)" => "look up sections s by room = r.id - 5 - 2"
  "-s.room = r.id + 1"      => "look up sections s by room = 0 - (r.id + 1)"
  "s.room + s.room = r.id"  => "scan sections s if s.room + s.room = r.id"
  "s.room + 1 = 2"          => "scan sections s if s.room + 1 = 2"
}

test "an `or` of links has a lookup for each alternative, with the equalities around it" {
  expect step_for("room = r.id or s.id - 1 = capacity")
    == "look up sections s by room = r.id or by id = r.capacity + 1 if s.room = r.id or s.id - 1 = r.capacity"
  expect step_for("course = 'a' and (room = r.id or room = capacity)").starts_with(
    "look up sections s by course = 'a', room = r.id or by course = 'a', room = r.capacity if s.room"
  )
  expect step_for("room = r.id and course = 'a' or room = capacity")
    .starts_with("look up sections s by course = 'a', room = r.id or by room = r.capacity if ")
}

test "an `or` is left as a test unless it's a link, and a better one than the others" {
  expect step_for("room = r.id or room = 2").starts_with("scan sections s if ")
  expect step_for("s.id = r.id and (room = r.id or room = capacity)")
    .starts_with("look up sections s by id = r.id if ")
}

test "several `or`s don't multiply the lookups" {
  links = List.filled_by(30, n => "(room = r.id + {n} or s.id = capacity + {n})").join(" and ")
  expect compile("select * from rooms r, sections s where {links}").plan.steps[1].lookups.size == 2
}
