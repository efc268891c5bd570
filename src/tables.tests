type Small = Int where 0 <= it <= 2
type Step = insert(Small, Small) | remove(Small) | build_index

fn pair(id: Int, group: Int) -> Row { Frozen.of([:int(id), :int(group)]) }

fn new_table() -> Table {
  columns: List<Column> = [Column { name: "id", kind: :int }, Column { name: "group", kind: :int }]
  Table(Schema { name: "pairs", columns, key: [0] })
}

fn Table.found(self, columns: List<Int>, values: List<Value>) -> List<Row> {
  var rows = List<Row>()
  _ = @visit(columns, values, row => {
    rows.push(row)
    true
  })

  rows.sort_with((a, b) => comes_before(a, b))
  rows
}

test "lookups agree with a plain list, whenever the index was built" (steps: List<Step>) {
  var pairs = new_table(), model = List<Row>()
  for step in steps {
    match step {
      :insert(id, group) => {
        is_free = model.all(row => row[0] != :int(id))
        expect pairs.insert(pair(id, group)) == is_free
        if is_free { model.push(pair(id, group)) }
      }
      :remove(id) => {
        expect pairs.remove([:int(id)]) == model.any(row => row[0] == :int(id))
        model.retain(row => row[0] != :int(id))
      }
      :build_index => pairs.ensure_index([1])
    }
  }

  pairs.ensure_index([1])
  model.sort_with((a, b) => comes_before(a, b))
  expect pairs.found([], []) == model
  for column in 0..2 {
    for n in 0..=2 {
      expect pairs.found([column], [:int(n)]) == model.filter(row => row[column] == :int(n))
    }
  }
}
