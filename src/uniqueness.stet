// "Does another already have this?", for people's names, items' tags and seasons' names.
import server/store { Index, Indexes, InMemory, Table }

// Whether any row but the one with this id has `key` in the index. So a row may respell its own.
pub fn another_has<V: Copy + Owned, By: Indexes<Text, V>>(
  table: Table<Text, V, InMemory, By>,
  index: pure fn(By) -> Index<Text>,
  key: Text,
  id: Str,
) -> Bool {
  // `State.rules` counts the rows that have a key, so its proofs need the answer as a count.
  claim result
    == (table.count_by(index, key) > if table.rows_with(index, key).has(id) { 1 } else { 0 })

  table.all_with_key(index, key).keys().any(holder => holder != id)
}
