import big { Integer }
import ./batches { DuplicateKey }
import ./fixtures { empty_tables, parse }
import ./values { Operator, tuple_text }

// Runs statements on three rooms, and returns what the last one selects, or else what went wrong.
fn outcome(texts: [Str]) -> Text {
  var tables = empty_tables(), batch = Batch(), selected = ""
  for text in ["insert into rooms values (2, 20), (1, 10), (3, 30)"] + texts {
    match parse("{text};") {
      :write(written) => write(edit tables, edit batch, written) catch e {
        return match e {
          Mistake(mistake) => mistake.message
          DuplicateKey(found) =>
            "{tuple_text(found.holder)} has the key of {tuple_text(found.repeat)}"
        }
      }
      :select(written) =>
        selected = select(edit tables, written).map(row => tuple_text(row)).join(" ")
      else => panic("only rows are read and written here")
    }
  }

  selected
}

fn selected(text: Str) -> Text { outcome([text]) }
fn rooms_after(text: Str) -> Text { outcome([text, "select * from rooms"]) }

test selected {
  "select capacity + 1, id > 2 from rooms where id > 1"  => "(21, false) (31, true)"
  "select * from rooms a, rooms b where a.id + 2 = b.id" => "(1, 10, 3, 30)"
  "select count(*) from rooms"                           => "(3)"
  "select sum(capacity) from rooms where id > 3"         => "(0)"
}

test rooms_after {
  "delete from rooms where capacity >= 20"                        => "(1, 10)"
  "delete from rooms r where exists (select * from rooms where id = r.id - 1)" => "(1, 10)"
  "update rooms set id = capacity, capacity = id where id = 1"    => "(2, 20) (3, 30) (10, 1)"
  "update rooms set id = 4 - id"                                  => "(1, 30) (2, 20) (3, 10)"
  "update rooms set capacity = (select sum(capacity) from rooms)" => "(1, 60) (2, 60) (3, 60)"
}

test rooms_after {
  "insert into rooms values (4)"                    => "a row of rooms is (id int, capacity int)"
  "insert into rooms values (4, 'big')"             => "a row of rooms is (id int, capacity int)"
  "insert into rooms values (1, 5)"                 => "(1, 10) has the key of (1, 5)"
  "update rooms set id = 7"                         => "(7, 10) has the key of (7, 20)"
  "update rooms set id = 3 where id = 1"            => "(3, 30) has the key of (3, 10)"
  "insert into rooms values (5, 2), (5, 1), (1, 1)" => "(5, 2) has the key of (5, 1)"
  "update rooms set id = 1, id = 2"                 => "the column id is named twice"
  "update rooms set id = 'a'"                       => "expected int, but this is text"
  "update rooms set id = 9223372036854775807 + 1"   => "9223372036854775808 doesn't fit in 64 bits"
}

test rooms_after {
  "insert into rooms select id + 3, id from rooms where id > 1"      => "(1, 10) (2, 20) (3, 30) (5, 2) (6, 3)"
  "insert into rooms select id + 3, (select count(*) from rooms) from rooms" => "(1, 10) (2, 20) (3, 30) (4, 3) (5, 3) (6, 3)"
  "insert into rooms select -9223372036854775807 - 1, 0"             => "(-9223372036854775808, 0) (1, 10) (2, 20) (3, 30)"
  "insert into rooms select * from rooms where false"                => "(1, 10) (2, 20) (3, 30)"
  "insert into rooms select * from rooms"                            => "(1, 10) has the key of (1, 10)"
  "insert into rooms select 7, -capacity from rooms"                 => "(7, -10) has the key of (7, -20)"
  "insert into rooms select id, course from sections"                => "a row of rooms is (id int, capacity int)"
  "insert into rooms select * from rooms, sections"                  => "a row of rooms is (id int, capacity int)"
  "insert into rooms select count(*) from rooms"                     => "a row of rooms is (id int, capacity int)"
  "insert into rooms select *"                                       => "a row of rooms is (id int, capacity int)"
  "insert into halls select 1"                                       => "there's no table halls"
  "insert into rooms select id, 9223372036854775805 + id from rooms" => "9223372036854775808 doesn't fit in 64 bits"
}

type Doublings = Int where 0 <= it <= 200

// A number that a script reaches by doubling `start` with nested sums, and then adding `offset`.
data Operand { start: Int, doublings: Doublings, offset: Int }

fn Operand.sql(self) -> Text {
  sums =
    "{"(select sum(".repeat(@doublings)}{@start}{") from rooms where id < 3)".repeat(@doublings)}"
  "({sums} + {@offset})"
}

fn Operand.exact(self) -> Integer { Integer.from_int(@start).shl(@doublings).add_int(@offset) }

fn expect_exact_answers(left: Operand, right: Operand) {
  (a, b) = (left.exact(), right.exact())
  order = a.compare(b)
  for operator in Operator.all {
    answer = match operator {
      :either | :both => continue
      :equal => "{order == 0}"
      :unequal => "{order != 0}"
      :at_most => "{order <= 0}"
      :at_least => "{order >= 0}"
      :less => "{order < 0}"
      :greater => "{order > 0}"
      :plus => "{a.add(b)}"
      :minus => "{a.sub(b)}"
    }

    expect selected("select {left.sql()} {operator.symbol} {right.sql()}") == "({answer})"
  }

  // A number that comes back into range finds a row, and can be stored.
  two = "{left.sql()} + 2 - {left.sql()}"
  expect rooms_after("update rooms set capacity = {two} where id = {two}")
    == "(1, 10) (2, 2) (3, 30)"
}

test "numbers of any size add and compare exactly" (left: Operand, right: Operand) {
  expect_exact_answers(left, right)
}

test "so do those around 0 and the limits of 128 bits" {
  starts: List<Int> = [-(1 << 62), 0, 1 << 62]
  edges = starts.flat_map(start => List.filled_by(3, n => Operand {
    start,
    doublings: 65,
    offset: n - 1,
  }))

  expect_exact_answers(edges[each(0..9)], edges[each(0..9)])
}
