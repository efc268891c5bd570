import ./fixtures { compile }

fn steps_of(rest: Str) -> List<Text> {
  compile("select * from {rest}").plan.steps
    .map(step => { "{step}" + step.tests.map(test => " if {test}").join("") })
}

test "a join starts from a known key, and tests each condition as soon as it can" {
  expect steps_of("rooms r, sections s where r.id = s.room and 7 = s.id and s.course > 'a'")
    == ["look up sections s by id = 7 if s.course > 'a'", "look up rooms r by id = s.room"]
}

test "a join is preferred to a constant" {
  expect steps_of(
    "rooms r, enrollments e, sections s where r.id = 1 and waiting = true and section = s.id and room = r.id"
  )
    == [
      "look up rooms r by id = 1",
      "look up sections s by room = r.id",
      "look up enrollments e by section = s.id, waiting = true",
    ]
}

test "an equality that the lookup doesn't use is still tested" {
  expect steps_of("rooms r where id = 1 and id = 2 and capacity = 3")
    == ["look up rooms r by id = 1 if r.id = 2 if r.capacity = 3"]
  expect steps_of("rooms r where id = capacity") == ["scan rooms r if r.id = r.capacity"]
}

// Returns how a section is found from a room.
fn step_for(condition: Str) -> Text {
  steps_of("rooms r, sections s where r.id = 1 and ({condition})")[1]
}

test step_for {
  "s.room + 1 = r.id"       => "look up sections s by room = r.id - 1"
  "s.room - r.id = 1"       => "look up sections s by room = 1 + r.id"
  "5 = r.id - (2 + s.room)" => "look up sections s by room = r.id - 5 - 2"
  "-s.room = r.id + 1"      => "look up sections s by room = 0 - (r.id + 1)"
  "s.room + s.room = r.id"  => "scan sections s if s.room + s.room = r.id"
  "s.room + 1 = 2"          => "scan sections s if s.room + 1 = 2"
}
