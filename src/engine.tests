import system { FakeDisk }
import ./batches { DuplicateKey }
import ./fixtures { parse, stored_number }
import ./tokens { Mistake }

with Fs, Disk, FileInfo, FileControl = FakeDisk.new()

fn with_numbers() -> Engine {
  var engine = open("db")
  :revision(:create_table(definition)) =
    parse("create table numbers (n int);") else panic("it's a table")
  engine.create_table(definition)
  engine
}

fn Engine.run(edit self, text: Str) {
  :write(written) = parse(text) else panic("it's a write")
  @write(written)
}

fn Engine.numbers(self) -> List<i128> {
  @database.tables[0].rows.map((_, row) => stored_number(row[0])).sorted()
}

fn write_and_close() {
  var engine = with_numbers()
  engine.run("insert into numbers values (1), (2), (3);")
  _ = engine.commit(shown: 1)
  engine.run("update numbers set n = n + 1;")
  engine.run("delete from numbers where n = 3;")
  _ = engine.commit(shown: 1)
  engine.run("insert into numbers values (9);")
}

test "what was committed is there after reopening, and nothing else is" {
  write_and_close()
  expect open("db").numbers() == [2, 4]
}

test "a statement that fails takes its batch with it" {
  var engine = with_numbers()
  engine.run("insert into numbers values (1);")
  expect engine.run("insert into numbers values (2), (1);") fails DuplicateKey { .. }
  expect engine.numbers().is_empty()

  engine.run("insert into numbers values (1);")
  expect engine.run("insert into numbers values (2), ('a');") fails Mistake { .. }
  expect engine.numbers().is_empty()
}
