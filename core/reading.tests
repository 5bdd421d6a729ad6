import /tests/plain { Letter, Slip }

fn expect_reading_of_spelling(text: Str, case: Case) {
  spelling = spell(text, case)
  reading = Reading.new(text, case)
  expect reading == Reading.of(spelling) and reading.letters() == spelling.letters
}

test "the table agrees with the rules for each character" {
  case = each(Case.all)
  for number in 0..=two_byte_end {
    c = Char.of(u32(number)) else panic("the table ends before the surrogates")
    for text in ["{c}", "é{c}", "{c}\u{323}", " {c}", "{c} ", "ß{c}", "a {c} b", "a{c}{c}Ж"] {
      expect_reading_of_spelling(text, case)
    }
  }
}

test "the table agrees with the rules at the end of the rows" {
  ending = each("", " ", "  ", "ß", "é", " a")
  for size in max_letters - 3..=max_letters + 3 {
    expect_reading_of_spelling("ж".repeat(size) + ending, :ignored)
  }
}

test "the table agrees with the rules on any text" (text: Text, case: Case) {
  expect_reading_of_spelling(text, case)
}

test "everyday text is read by the table" {
  var codes = [u8(0); row_size], marks = [u8(0); row_size]
  text = each("Très  bien ", "aujourd'hui", "Ёлка", "οδός", "Straße", "Łódź\r", "їжак")
  expect read_by_table(text, each(Case.all), edit codes, edit marks) is not none
}

test "no two letters or accents share a code" {
  expect Set.of(coded_letters).size == coded_letters.size <= 255
  expect code_of(' ') == space_code
  marks = List.filled_by(two_byte_end, number => mark_code(try Char.of(u32(number))))
  expect Set.of(marks.filter_map(mark => mark)).size == marks.count(mark => mark is not none)
}

fn expect_plain_distance(a: Str, b: Str) {
  distance = plain.edits(a, b)
  found = Reading.new(a, :ignored).edits_to(Reading.new(b, :ignored), 2)
  expect if distance <= 2 { found == distance } else { found is none }
}

test "every pair of short words has the textbook distance" {
  words = plain.all_words("abc", 5)
  for a in words {
    for b in words { expect_plain_distance(a, b) }
  }
}

test "so do words that fill the masks or the rows" (word: [Letter; 5], slips: [Slip; 3], size: u8) {
  opening = "b".repeat(each(head_size, max_letters) - size % 8)
  for count in 0..=3 {
    typed = plain.mistype(word, slips[..count])
    expect_plain_distance(opening + plain.text(word), opening + plain.text(typed))
  }
}
