fn WordTable.spelled(self, key: Key, id: Int) -> Bool { @any_spelled(key, found => found == id) }

fn WordTable.lettered(self, key: Key, id: Int) -> Bool { @any_lettered(key, found => found == id) }

test "a word is found by its key, and by its letters with any accents" (
  keys: List<Key>,
  accents: u64,
) {
  var filed = WordTable.new(keys.size)
  for id, key in keys { filed.add(key, u32(id)) }
  for id, key in keys {
    expect filed.spelled(key, id) and filed.lettered(Key { ..key, accents }, id)
  }
}

test "the last bucket runs over into the first" {
  key = Key { letters: u64.max_value(), accents: 0 }
  var filed = WordTable.new(40)
  for id in 0..40 { filed.add(key, u32(id)) }
  for id in 0..=40 { expect filed.spelled(key, id) == (id < 40) }
}

test "the tags tell a word with accents from one without" (key: Key) {
  var filed = WordTable.new(8)
  filed.add(key, 7)
  expect filed.spelled(Key { ..key, accents: 0 }, 7) == (key.accents == 0)
}
