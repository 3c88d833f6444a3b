// A loop over the rows of a table that one change has added, edited or removed.
import server/store { Indexes, InMemory, SavedKey, Table }

// The store has no such loop, but only a test of those rows that stops at the first to fail. So
// this passes every row. `before` is the table as it was when the change began.
pub inline fn each_change<K: SavedKey, V: Copy + Owned + Equal, By: Indexes<K, V>>(
  before: Table<K, V, InMemory, By>,
  after: Table<K, V, InMemory, By>,
  visit: fn(K, V?, V?),
) {
  _ = after.all_changes(before, (key, old_row, new_row) => {
    visit(key, old_row, new_row)
    true
  })
}
