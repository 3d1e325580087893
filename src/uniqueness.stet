// "Does another already have this?", for people's names, items' tags and seasons' names.
import server/store { Index, Indexes, InMemory, Table }

// Whether any row but the one with this id has `key` in the index, so a row may respell its own.
// `key_of` gives a row's key, as the index's `add_keys` does.
//
// It would be plainer to look for another id among the rows that have the key. But `State.rules`
// counts those rows, and its proofs only follow this if it counts them too.
pub fn another_has<V: Copy + Owned, By: Indexes<Text, V>>(
  table: Table<Text, V, InMemory, By>,
  index: pure fn(By) -> Index<Text>,
  key: Text,
  id: Str,
  key_of: fn(V) -> Text,
) -> Bool {
  own_count = if table.get(id) is some(own) and key_of(own) == key { 1 } else { 0 }
  table.count_by(index, key) > own_count
}
