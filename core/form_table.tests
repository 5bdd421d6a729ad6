import /tests/plain

fn opening(word: Str) -> Opening { Opening { codes: word.bytes.load_le64_padded() } }

fn table_of(texts: [Text], word_count: Size) -> FormTable {
  groups = List.filled_by(texts.size, id => Group { opening: opening(texts[id]), id: u32(id) })

  FormTable.new(groups, word_count)
}

fn FormTable.ids(self, typed: Str, limit: Edits) -> List<u32> {
  Set.of(@candidates(opening(typed), limit, _ => {})).keys().sorted()
}

test "the candidates are the words that share a form" {
  filed = table_of(["maison", "raison", "mais", "chien"], 4)
  expect filed.ids("maison", 0) == [0]
  expect filed.ids("maison", 1) == [0, 1]
  expect filed.ids("maison", 2) == [0, 1, 2]
  expect filed.ids("voiture", 2) == []
}

test "a word isn't a candidate if its gaps are too many edits away" {
  expect table_of(["maisxy"], 1).ids("abmais", 2) == []
}

test "an empty table has no candidates" {
  expect table_of([], 0).ids(each("", "a", "maison"), 2) == []
}

test "every short word within the limit is a candidate, however few bits the tags have" {
  texts = plain.all_words("abc", 4)
  filed = table_of(texts, each(texts.size, (1 << 27) - 1, 1 << 27, (1 << 30) - 1))
  limit = each(0..=2)
  for typed in texts {
    ids = filed.ids(typed, limit)
    for id, text in texts {
      expect ids.has(u32(id)) or plain.distance(typed.char_list(), text.char_list()) > limit
    }
  }
}

fn slipped(word: Str, key: Str) -> List<Text> {
  var all: List<Text> = [word + key]
  for at in 0..word.size {
    (before, letter, after) = (word[..at], word[at..at + 1], word[at + 1..])
    all.extend([before + after, before + key + after, before + key + letter + after])
    if not after.is_empty() { all.push(before + after[..1] + letter + after[1..]) }
  }

  all
}

// The letters all differ, so no other pair of forms can stand in for one that was left out.
test "a word is a candidate after every slip and every pair of slips" {
  word = "abcdefghijk"[..each(1..=11)]
  filed = table_of([word], 1)
  for once in slipped(word, "x") {
    expect filed.ids(once, 1) == [0]
    for twice in slipped(once, "y") {
      if plain.edits(word, twice) <= 2 { expect filed.ids(twice, 2) == [0] }
    }
  }
}

test "entries that don't fit their bucket are still found" {
  count = each(slots - 1, slots, slots + 1, slots + lanes, slots + lanes + 1, 200)
  filed = table_of(List.filled(count, "maison"), count)
  expect filed.ids("raison", 1) == List.filled_by(count, id => u32(id))
}

test "a form takes under six bytes" {
  texts = List.filled_by(500, at => u64(at + 1001).pow(6).hex(1))
  form_count = texts.size * shape_count
  expect 5 * form_count < table_of(texts, texts.size).byte_count() <= 6 * form_count
}

expect tag_bits_for((1 << 30) - 1, (1 << 32) - 1) == 2
expect tag_bits_for(1 << 30, 1 << 31) fails TooLarge {}
expect tag_bits_for(1 << 26, 1 << 32) fails TooLarge {}
