import /tests/plain
import ./letters

fn table_of(texts: [Text]) -> FormTable {
  var words = Words.new()
  for text in texts { words.push(text, letters.spell(text, :ignored)) }
  FormTable.new(words)
}

fn FormTable.candidates(self, typed: Str, limit: Edits) -> List<Int> {
  var ids = Set<Int>()
  @each_candidate(typed.char_list(), limit, id => { ids.add(id) })
  ids.keys().sorted()
}

test "the candidates are the words that share a form" {
  filed = table_of(["maison", "raison", "mais", "chien"])
  expect filed.candidates("maison", 0) == [0]
  expect filed.candidates("maison", 1) == [0, 1]
  expect filed.candidates("maison", 2) == [0, 1, 2]
  expect filed.candidates("voiture", 2) == []
}

test "an empty table has no candidates" {
  expect table_of([]).candidates(each("", "a", "maison"), 2) == []
}

test "every short word within the limit is a candidate" {
  texts = plain.all_words("abc", 4)
  filed = table_of(texts)
  limit = each(0..=2)
  for typed in texts {
    ids = filed.candidates(typed, limit)
    for id, text in texts {
      expect ids.has(id) or plain.distance(typed.char_list(), text.char_list()) > limit
    }
  }
}

test "a form takes about five bytes" {
  form_count = 1 + 6 + 15
  expect 4 * form_count < table_of(["maison"]).byte_count() <= 5 * form_count + 8
}

expect id_bits_for((1 << 30) - 1, (1 << 32) - 1) == 30
expect id_bits_for(1 << 30, 1 << 31) fails TooLarge {}
expect id_bits_for(1 << 26, 1 << 32) fails TooLarge {}
