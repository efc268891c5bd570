import ./fixtures { empty_tables, parse }

// Runs statements on three rooms, and returns what the last one selects, or else the mistake.
fn outcome(texts: [Str]) -> Text {
  var tables = empty_tables(), batch = Batch(), selected = ""
  for text in ["insert into rooms values (2, 20), (1, 10), (3, 30)"] + texts {
    match parse("{text};") {
      :write(written) => write(edit tables, edit batch, written) catch e { return e.message }
      :select(written) =>
        selected = select(edit tables, written).map(row => tuple_text(row)).join(" ")
      else => panic("only rows are read and written here")
    }
  }

  selected
}

fn selected(text: Str) -> Text { outcome([text]) }
fn rooms_after(text: Str) -> Text { outcome([text, "select * from rooms"]) }

test selected {
  "select capacity + 1, id > 2 from rooms where id > 1"  => "(21, false) (31, true)"
  "select * from rooms a, rooms b where a.id + 2 = b.id" => "(1, 10, 3, 30)"
  "select count(*) from rooms"                           => "(3)"
  "select sum(capacity) from rooms where id > 3"         => "(0)"
}

test rooms_after {
  "delete from rooms where capacity >= 20"                        => "(1, 10)"
  "delete from rooms r where exists (select * from rooms where id = r.id - 1)" => "(1, 10)"
  "update rooms set id = capacity, capacity = id where id = 1"    => "(2, 20) (3, 30) (10, 1)"
  "update rooms set id = 4 - id"                                  => "(1, 30) (2, 20) (3, 10)"
  "update rooms set capacity = (select sum(capacity) from rooms)" => "(1, 60) (2, 60) (3, 60)"
}

test rooms_after {
  "insert into rooms values (4)"                  => "a row of rooms is (id int, capacity int)"
  "insert into rooms values (4, 'big')"           => "a row of rooms is (id int, capacity int)"
  "insert into rooms values (1, 5)"               => "two rows of rooms would have the key (1)"
  "update rooms set id = 7"                       => "two rows of rooms would have the key (7)"
  "update rooms set id = 1, id = 2"               => "the column id is named twice"
  "update rooms set id = 'a'"                     => "expected int, but this is text"
  "update rooms set id = 9223372036854775807 + 1" => "9223372036854775808 doesn't fit in 64 bits"
}
