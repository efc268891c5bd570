// A join can come to far more pairs of rows than fit in memory. So whatever is remembered only to
// save work goes in a Memo, which forgets all that it has whenever it's full.
pub type Memo<K: Key, V> { limit: Int, entries: Map<K, V> = Map() }
  claim @entries.size <= max(@limit, 1)

// Returns a limit that leaves room for an entry about each of these rows.
pub fn limit_for(rows: Int) -> Int { 100_000 + rows }

pub fn Memo.new(limit: Int) -> Memo<K, V> { Memo { limit } }

pub fn Memo.get(self, key: K) -> read V? { @entries.get(key) }

// Returns false if it still had the key.
pub fn Memo.put(edit self, take key: K, take value: V) -> Bool {
  if @entries.size >= @limit { @entries.clear() }
  @entries.put(key, value) is none
}
