import random
import system { FakeDisk }
import ./engine
import ./fixtures { parse }

with Fs, Disk, FileInfo, FileControl = FakeDisk.new()

// What it takes to open a log with these entries.
data Cost { bytes: Int = 0, rows: Int = 0 }

fn Cost.add(edit self, entry: Entry) {
  @bytes += bytes.encode(entry).size
  @rows += match entry {
    :rows(edits) => edits.sum(saved => saved.added.size)
    :migration(saved) => saved.tables.sum(table => match table {
      :kept(changed) => changed.added.size
      :whole(_, rows) => rows.size
    })
    :create_table(_) | :create_rule(_) | :drop_rule(_) => 0
  }
}

const leeway = 2000
const thresholds = Thresholds { checkpoint_bytes: leeway, spare_bytes: leeway }

// Runs the statements, and returns the cost of a fresh database with what they leave.
fn run(script: [Text]) -> Cost {
  var opened = engine.open("db", thresholds)
  for text in script {
    match parse(text) {
      :revision(revision) => opened.revise_alone(revision, shown: 0)
      :write(write) => {
        opened.write(write)
        _ = opened.commit(shown: 0)
      }
      else => panic("no other statement is drawn")
    }

    opened.compact_if_due()
  }

  opened.end_turn()
  var fresh = Cost {}
  opened.database.dump(entry => fresh.add(entry))
  fresh
}

fn creation(table: Str) -> Text {
  "create table {table} (id int, note text, primary key (id));"
}

// Tables get a few long rows or many short ones, and lose them in each way that there is.
fn draw_script(edit rng: random.Rng, round: Int) -> List<Text> {
  table = "t{rng.below(2)}"
  match rng.below(9) {
    0..=3 => {
      (count, note) = if rng.below(2) == 0 { (3, "x".repeat(20_000)) } else { (200, "") }
      rows = List.filled_by(count, n => "({n * 100 + round}, '{note}')")
      ["insert into {table} values {rows.join(", ")};"]
    }
    4 => ["drop table {table};", creation(table)]
    5 => ["delete from {table} where id > {rng.below(2000)};"]
    6 => List.filled_by(5, n => "delete from {table} where id >= {(4 - n) * 4000};")
    7 => ["update {table} set note = '';"]
    else => [
      "alter table {table} drop column note;",
      "alter table {table} add column note text default '';",
    ]
  }
}

test "after any run, the log costs at most a few times what a fresh one would" (seed: u32) {
  var rng = random.new(seed)
  _ = run([creation("t0"), creation("t1")])
  for round in 0..10 {
    fresh = run(draw_script(edit rng, round))
    var logged = Cost {}
    _ = open("db", thresholds, entry => {
      logged.add(entry)
      true
    })

    expect logged.bytes <= 4 * fresh.bytes + 2 * leeway
    expect logged.rows <= 4 * fresh.rows + leeway / 100 + fresh.bytes / 100
  }
}
