import ./fixtures { compile }

// Returns what a condition on a room and a section says about the room alone.
fn of_room(condition: Str) -> Text {
  query = compile("select * from rooms r, sections s where {condition}")
  "{implied(query.condition, true, only_slot(0))}"
}

test of_room {
  "capacity > 5 and room = r.id"                          => "r.capacity > 5"
  "capacity > 5 or room = r.id"                           => "true"
  "not (capacity > 5 or room = r.id)"                     => "not r.capacity > 5"
  "r.id = 1 and s.id = 1 or r.id = 2 and s.id = 2"        => "r.id = 1 or r.id = 2"
  "room = r.id and 1 > 2"                                 => "false"
  "exists (select * from enrollments where r.id = 1)"     => "r.id = 1"
  "not exists (select * from enrollments where r.id = 1)" => "true"
}
