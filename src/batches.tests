import ./fixtures { empty_tables, stored_number }

type Small = Int where 0 <= it <= 3
type Edit = insert(Small, Small) | delete(Small) | update(Small, Small, Small) | shift_keys

fn room(id: i128, capacity: i128) -> Row { Frozen.of([:int(id), :int(capacity)]) }

fn two_rooms() -> List<Table> {
  var tables = empty_tables()
  for id in 1..=2 { _ = tables[0].insert(room(id, 1)) }
  tables
}

fn perform(edit batch: Batch, edit tables: List<Table>, action: Edit) {
  match action {
    :insert(id, capacity) => batch.insert(edit tables, 0, room(id, capacity))
    :delete(id) => if tables[0].rows.get([:int(id)]) is some(row) {
      batch.delete(edit tables, 0, row)
    }
    :update(id, new_id, capacity) => if tables[0].rows.get([:int(id)]) is some(row) {
      batch.update(edit tables, 0, [(row, room(new_id, capacity))])
    }
    :shift_keys => {
      pairs = tables[0].rows.map(
        (_, row) => (copy row, room(stored_number(row[0]) + 1, stored_number(row[1])))
      )
      batch.update(edit tables, 0, pairs)
    }
  }
}

fn net_effect(edits: [Edit]) -> List<Change> {
  var tables = two_rooms(), batch = Batch()
  for action in edits { perform(edit batch, edit tables, action) }
  batch.changes(tables).values().flat_map(changes => copy changes)
}

test "edits that cancel out are no change" {
  expect net_effect([:insert(3, 1), :delete(3)]).is_empty()
  expect net_effect([:delete(1), :insert(1, 1)]).is_empty()
  expect net_effect([:update(1, 3, 2), :update(3, 1, 1)]).is_empty()
  expect net_effect([:update(1, 3, 2), :insert(1, 1), :delete(3)]).is_empty()
}

test "a row is followed through a change of key, or a delete and an insert" {
  expect net_effect([:update(1, 3, 1)]) == [Change { before: room(1, 1), after: room(3, 1) }]
  expect net_effect([:delete(1), :insert(1, 2)])
    == [Change { before: room(1, 1), after: room(1, 2) }]
}

test "keys have to be unique after an update, but not during it" {
  expect net_effect([:shift_keys]) == [Change { before: room(1, 1), after: room(3, 1) }]
  (held, moved) = (room(2, 1), room(2, 3))
  expect net_effect([:update(1, 2, 3)]) fails DuplicateKey { holder: (held), repeat: (moved), .. }
}

test "the changes lead back and forth, even after a duplicate key" (edits: List<Edit>) {
  var tables = two_rooms(), batch = Batch()
  for action in edits {
    perform(edit batch, edit tables, action) catch DuplicateKey(_) {}
  }

  final_rows = tables[0].rows
  changes = batch.changes(tables)

  undo(edit tables, changes)
  expect tables[0].rows == two_rooms()[0].rows
  for _, of_table in changes {
    opposite = of_table.map(change => Change { before: change.after, after: change.before })
    undo_table(edit tables[0], opposite)
  }

  expect tables[0].rows == final_rows
}

test "the changes have just the rows that are gone or new, each once" (edits: List<Edit>) {
  var tables = two_rooms(), batch = Batch()
  for action in edits {
    perform(edit batch, edit tables, action) catch DuplicateKey(_) {}
  }

  (first, last) = (two_rooms()[0].rows.values(), tables[0].rows.values())
  changes = batch.changes(tables).values().flat_map(listed => copy listed)
  for (side, rows, others) in [(Side.before, first, last), (Side.after, last, first)] {
    listed = changes.filter_map(change => change.row(side))
    expected = rows.filter(row => not others.has(row))
    expect (listed.size, Set.of(listed)) == (expected.size, Set.of(expected))
  }

  // A delete and an insert of one key would be an update.
  lone = changes.filter(change => change.before is none or change.after is none)
  keys = lone.filter_map(change => tables[0].key_of(try (change.before else change.after)))
  expect Set.of(keys).size == lone.size
}

// What became of a row that had the same key as others, and maybe the same capacity.
data Twin { capacity: Small, new_id: Small? }

test "old rows that share a key, or are equal, are each accounted for once" (
  twins: List<Twin>,
  edits: List<Edit>,
) {
  var tables = two_rooms(), batch = Batch(), earlier = List<Change>()
  var first = tables[0].rows.values()
  for twin in twins {
    after = twin.new_id.map(id => room(id, 1))
    if after is some(row) and not tables[0].insert(row) { continue }
    first.push(room(1, twin.capacity))
    earlier.push(Change { before: room(1, twin.capacity), after })
  }

  batch.put_changes(tables, 0, earlier)
  for action in edits {
    perform(edit batch, edit tables, action) catch DuplicateKey(_) {}
  }

  (last, changes) = (tables[0].rows.values(), batch.take_changes(tables, 0))
  for row in first + last + changes.filter_map(change => copy change.before) {
    gained = last.count(other => other == row) - first.count(other => other == row)
    expect changes.count(change => change.after == row) == max(gained, 0)
    expect changes.count(change => change.before == row) == max(-gained, 0)
  }
}
