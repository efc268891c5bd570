import ./fixtures { compile }

fn tidy(condition: Str) -> Text {
  "{tidied(compile("select * from rooms r where {condition}").condition)}"
}

test tidy {
  "id > 2 + 3 and 1 > 0"                                 => "r.id > 2 + 3"
  "id > 5 and -1 > 0"                                    => "false"
  "(5 > 7 or id > 5) and capacity = capacity"            => "r.id > 5"
  "0 < id and capacity > 0 and id > 0"                   => "0 < r.id and r.capacity > 0"
  "id > 0 and (id < 9 and id > 0 and id < 9 or id = 20)" => "r.id > 0 and (r.id < 9 and r.id > 0 or r.id = 20)"
}
