// The database's files: a write-ahead log that begins with a checkpoint.
import bytes { Bytes }
import io
import tasks
import server/wal
import ./bulk { Bulk }
import ./database { Database }
import ./tables { Row, Schema }
import ./values { Value }

// One record of the log. A crash keeps all of it or none.
pub type Entry =
  | create_table(Schema)
  | rows(List<TableEdit>)
  | create_rule(statement: Text)  // A rule is compiled again each time it's read.
  | drop_rule(name: Text)
  | migration(SavedMigration)

pub data TableEdit { table: Size, removed_keys: List<List<Value>>, added: List<Row> }

// A migration's net effect. `tables` has every table that it leaves, in order.
pub data SavedMigration {
  dropped_rules: List<Text>,
  tables: List<SavedTable>,
  new_rules: List<Text>,
}

// The edit of a table that's kept has the position that it had before the migration.
pub type SavedTable = kept(TableEdit) | whole(Schema, List<Row>)

Entry is Bytes { is_saved = true }

// Tests pass less than these, to reach a checkpoint.
pub data Thresholds {
  // The log has to grow by this much before a checkpoint is due.
  checkpoint_bytes: Size = 4 * 1024 * 1024,
  // Removed rows have to cost this much before their space is given back.
  spare_bytes: Size = 4 * 1024 * 1024,
}

const log_name = "log"

// The log is only open while the lock keeps other runs out.
unique type Turn { log: wal.BlockingLog, lock: io.Lock }

pub unique type Store {
  folder: Path,
  turn: Turn?,   // This is none once `end_turn` has been called.
  logged: Bulk,  // This counts each row that the log adds, even if it removes that again.
  spare_bytes: Size,
}

// Waits for other runs to finish with the folder, and passes `replay` each entry in order. That
// returns false for one that makes no sense, and then the log counts as damaged.
pub fn open(folder: Path, thresholds: Thresholds, replay: fn(Entry) -> Bool) -> Store {
  io.make_folders(folder)
  lock = io.lock("{folder}/lock")
  var logged = Bulk {}
  var log = wal.open_blocking(folder, log_name, record => {
    entry = bytes.try_decode<Entry>(record) else return false
    count_rows(entry, edit logged)
    replay(entry)
  })

  log.set_checkpoint_size(thresholds.checkpoint_bytes)
  Store { folder, turn: Turn { log, lock }, logged, spare_bytes: thresholds.spare_bytes }
}

fn count_rows(entry: Entry, edit total: Bulk) {
  match entry {
    :create_table(_) | :create_rule(_) | :drop_rule(_) => {}
    :rows(edits) => for saved in edits {
      for row in saved.added { total.add(bulk.of_row(row)) }
    }
    :migration(saved) => for table in saved.tables {
      match table {
        :kept(changed) => for row in changed.added { total.add(bulk.of_row(row)) }
        :whole(_, rows) => for row in rows { total.add(bulk.of_row(row)) }
      }
    }
  }
}

// Returns once the entry is on disk.
pub fn Store.save(edit self, entry: Entry) {
  claim before wal.BlockingLog.append(_, record) { bytes.try_decode<Entry>(record) == entry }
  claim wal.BlockingLog.append.calls.size <= 1
  claim if succeeds { wal.BlockingLog.append returned _ }

  edit turn = @turn else panic("a run keeps its turn while it may have something to save")
  turn.log.append(bytes.encode(entry))
  count_rows(entry, edit @logged)
}

// If the log has grown enough, replaces it with what the database holds.
pub fn Store.compact_if_due(edit self, database: Database) {
  edit turn = @turn else return
  turn.log.checkpoint_if_due(put => {
    @logged = Bulk {}
    database.dump(entry => {
      count_rows(entry, edit @logged)
      put(bytes.encode(entry))
    })
  })
}

// If the log is mostly of rows that are gone, it's first replaced with what the database holds.
pub fn Store.end_turn(edit self, database: Database) {
  Turn { log, lock } = @turn.take() else return

  // The log is closed first, since nothing can open it until then.
  drop(log)
  if @logged.dwarfs(database.bulk(), @spare_bytes) {
    // Nothing is lost by this, and the next run tries again.
    force_checkpoint(@folder, database) catch failure {
      Log.line("rules: couldn't give back the space of removed rows: {failure}")
    }
  }

  drop(lock)
}

// A BlockingLog only makes a checkpoint once it has grown by the size of its last one, however
// little is left. A Writer can be asked for one. If that fails, it says why and keeps the old log.
fn force_checkpoint(folder: Path, database: Database) {
  var writer = wal.open_existing(folder, log_name, _ => true)
  with wal.Wal = edit writer {
    _ = tasks.cancel_when(
      wal.checkpoint_now,
      () => wal.run_writer(
        checkpoint => {
          database.dump(entry => checkpoint.put(bytes.encode(entry)))
          true
        },
        can_replay: record => bytes.try_decode<Entry>(record) is not none,
      ),
    )
  }
}
