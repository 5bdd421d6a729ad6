fn WordTable.offers(self, take search: Search, id: Int) -> Bool {
  while @next(edit search) is some(found) {
    if found == id { return true }
  }

  false
}

fn WordTable.finds_spelled(self, key: Key, id: Int) -> Bool { @offers(@spelled(key), id) }

fn WordTable.finds_lettered(self, key: Key, id: Int) -> Bool { @offers(@lettered(key), id) }

test "a word is found by its key, and by its letters with any accents" (
  keys: List<Key>,
  accents: u64,
) {
  var filed = WordTable.new(keys.size)
  for id, key in keys { filed.add(key, u32(id)) }
  for id, key in keys {
    expect filed.finds_spelled(key, id) and filed.finds_lettered(Key { ..key, accents }, id)
  }
}

test "the last bucket runs over into the first" {
  key = Key { letters: u64.max_value(), accents: 0 }
  var filed = WordTable.new(40)
  for id in 0..40 { filed.add(key, u32(id)) }
  for id in 0..=40 { expect filed.finds_spelled(key, id) == (id < 40) }
}

test "the tags tell a word with accents from one without" (key: Key) {
  var filed = WordTable.new(8)
  filed.add(key, 7)
  expect filed.finds_spelled(Key { ..key, accents: 0 }, 7) == (key.accents == 0)
}
