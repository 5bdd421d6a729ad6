import /tests/plain
import ./reading { Reading }

fn table_of(texts: [Text]) -> FormTable {
  var words = Words.new(0, 0)
  for text in texts { words.push(" {text}", Reading.new(text, :ignored)) }
  FormTable.new(words)
}

fn FormTable.ids(self, typed: Str, limit: Edits) -> List<u32> {
  @candidates(typed.char_list(), limit)
}

test "the candidates are the words that share a form" {
  filed = table_of(["maison", "raison", "mais", "chien"])
  expect filed.ids("maison", 0) == [0]
  expect filed.ids("maison", 1) == [0, 1]
  expect filed.ids("maison", 2) == [0, 1, 2]
  expect filed.ids("voiture", 2) == []
}

test "an empty table has no candidates" {
  expect table_of([]).ids(each("", "a", "maison"), 2) == []
}

test "every short word within the limit is a candidate" {
  texts = plain.all_words("abc", 4)
  filed = table_of(texts)
  limit = each(0..=2)
  for typed in texts {
    ids = filed.ids(typed, limit)
    for id, text in texts {
      expect ids.has(u32(id)) or plain.distance(typed.char_list(), text.char_list()) > limit
    }
  }
}

test "a form takes about five bytes" {
  form_count = 1 + 6 + 15
  expect 4 * form_count < table_of(["maison"]).byte_count() <= 5 * form_count + 8
}

expect id_bits_for((1 << 30) - 1, (1 << 32) - 1) == 30
expect id_bits_for(1 << 30, 1 << 31) fails TooLarge {}
expect id_bits_for(1 << 26, 1 << 32) fails TooLarge {}
