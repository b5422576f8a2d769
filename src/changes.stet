// What a change did to a table. Pass the table from before and after that one change.
import server/store { SavedKey, Table }

pub fn has_changed<K: SavedKey, V: Copy + Owned + Equal>(
  before: Table<K, V>,
  after: Table<K, V>,
) -> Bool {
  // `all_changes` asks whether every changed row passes a test, and no row passes this one.
  not after.all_changes(before, (_, _, _) => false)
}

// The keys of the rows that were added, edited or removed.
pub fn changed_keys<K: SavedKey, V: Copy + Owned + Equal>(
  before: Table<K, V>,
  after: Table<K, V>,
) -> List<K> {
  var keys = List<K>()
  _ = after.all_changes(before, (key, _, _) => {
    keys.push(key)
    true
  })

  keys
}

test "a row that's added, edited or removed is a change, and one that's put back as it was isn't" {
  var before = Table<Text, Int>()
  for key in ["edited", "removed", "same"] { before.put(key, 1) }
  var after = copy before
  after.put("same", 1)
  expect not has_changed(before, after) and changed_keys(before, after).is_empty()

  after.put("added", 1)
  after.put("edited", 2)
  after.remove("removed")
  expect has_changed(before, after)
  expect changed_keys(before, after).sorted() == ["added", "edited", "removed"]
}
