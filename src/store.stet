// The database's files: a write-ahead log that begins with a checkpoint.
import bytes { Bytes }
import io
import server/wal
import ./tables { Row, Schema }
import ./values { Value }

// One record of the log. A crash keeps all of it or none.
pub type Entry =
  | create_table(Schema)
  | rows(List<TableEdit>)
  | create_rule(statement: Text)  // A rule is compiled again each time it's read.
  | drop_rule(name: Text)
  | migration(SavedMigration)

pub data TableEdit { table: Size, removed_keys: List<List<Value>>, added: List<Row> }

// A migration's net effect. `tables` has every table that it leaves, in order.
pub data SavedMigration {
  dropped_rules: List<Text>,
  tables: List<SavedTable>,
  new_rules: List<Text>,
}

// The edit of a table that's kept has the position that it had before the migration.
pub type SavedTable = kept(TableEdit) | whole(Schema, List<Row>)

Entry is Bytes { is_saved = true }

// The log has to grow by this much before a checkpoint is due. Tests pass less, to reach one.
pub const usual_checkpoint_bytes = 4 * 1024 * 1024

// It has neither a log nor a turn once `end_turn` has been called.
pub unique type Store { log: wal.BlockingLog?, turn: io.Lock? }

// Waits for other runs to finish with the folder, and passes `replay` each entry in order. That
// returns false for one that makes no sense, and then the log counts as damaged.
pub fn open(folder: Path, checkpoint_bytes: Size, replay: fn(Entry) -> Bool) -> Store {
  io.make_folders(folder)
  turn = io.lock("{folder}/lock")
  var log = wal.open_blocking(folder, "log", record => {
    bytes.try_decode<Entry>(record) is some(entry) and replay(entry)
  })

  log.set_checkpoint_size(checkpoint_bytes)
  Store { log, turn }
}

// Returns once the entry is on disk.
pub fn Store.save(edit self, entry: Entry) {
  claim before wal.BlockingLog.append(_, record) { bytes.try_decode<Entry>(record) == entry }
  claim wal.BlockingLog.append.calls.size <= 1
  claim if succeeds { wal.BlockingLog.append returned _ }

  edit log = @log else panic("a run keeps its turn until its last change")
  log.append(bytes.encode(entry))
}

// If the log has grown enough, replaces it with the entries that `dump` puts.
pub fn Store.compact_if_due(edit self, dump: fn(fn(Entry))) {
  edit log = @log else return
  log.checkpoint_if_due(put => dump(entry => put(bytes.encode(entry))))
}

// The log is closed first, since the next run would fail if it found that open.
pub fn Store.end_turn(edit self) {
  @log = none
  @turn = none
}
