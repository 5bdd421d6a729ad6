// What the table of simple characters makes of a text, a byte at a time. Both `spell` and a Reading
// are proved to follow it.

part of letters

pub spec fn starts_a_pair(byte: u8) -> Bool { 0xc0 <= byte < 0xe0 }

// The number of the character of one or two bytes that ends with byte `at`, or else -1.
pub spec fn char_ending(text: [u8], at: Int) -> Int {
  require 0 <= at < text.size
  claim -1 <= result < 0x800

  if text[at] < 0x80 { return text[at] }
  if at == 0 or text[at] >= 0xc0 or not (0xc2 <= text[at - 1] < 0xe0) { return -1 }
  (Int(text[at - 1]) - 0xc0) * 64 + text[at] - 0x80
}

// The start of the text counts as whitespace.
pub spec fn follows_space(text: [u8], count: Int) -> Bool {
  require 0 <= count <= text.size

  count == 0 or is_ascii_space(text[count - 1])
}

pub spec fn is_table_byte(text: [u8], at: Int, case: Case) -> Bool {
  require 0 <= at < text.size

  is_ascii_space(text[at])
    or starts_a_pair(text[at])
    or simple_char(char_ending(text, at), case) is not none
}

pub spec fn is_in_table(text: [u8], count: Int, case: Case) -> Bool {
  require 0 <= count <= text.size

  every at in 0..count { is_table_byte(text, at, case) }
}

pub spec fn added_letters(text: [u8], at: Int, case: Case) -> [Char] {
  require 0 <= at < text.size

  if is_ascii_space(text[at]) {
    return if follows_space(text, at) { [] } else { [' '] }
  }

  simple = simple_char(char_ending(text, at), case) else return []
  if simple.second is some(second) { [simple.first, second] } else { [simple.first] }
}

pub spec fn added_mark(text: [u8], at: Int, case: Case) -> Char? {
  require 0 <= at < text.size

  if is_ascii_space(text[at]) { return none }
  (try simple_char(char_ending(text, at), case)).mark
}

// The letters of the first `count` bytes, which may end with a space.
pub spec fn table_letters(text: [u8], count: Int, case: Case) -> [Char] {
  require 0 <= count <= text.size
  claim result.size <= 2 * count

  if count == 0 { return [] }
  table_letters(text, count - 1, case) + added_letters(text, count - 1, case)
}

pub spec fn table_accents(text: [u8], count: Int, case: Case) -> [Accent] {
  require 0 <= count <= text.size <= 1 << 48

  if count == 0 { return [] }
  before = table_accents(text, count - 1, case)
  mark = added_mark(text, count - 1, case) else return before
  before + [Accent { position: table_letters(text, count, case).size, mark }]
}

pub spec fn trimmed_letters(text: [u8], case: Case) -> [Char] {
  all = table_letters(text, text.size, case)
  if all.size > 0 and follows_space(text, text.size) { all[..all.size - 1] } else { all }
}

pub spec fn Spelling.is_by_table(self, text: [u8], case: Case) -> Bool {
  require text.size <= 1 << 48

  @letters == trimmed_letters(text, case) and @accents == table_accents(text, text.size, case)
}

// The build works this out, so a proof can rely on it.
const has_no_ascii_pair: Bool = every number in 0..0x80 {
  simple_char(number, :ignored)?.second is none
    and simple_char(number, :significant)?.second is none
}

// So a text in the table has no more letters than bytes.
proof fn ascii_is_one_letter(number: Int, case: Case) {
  require 0 <= number < 0x11_0000
  claim if number < 0x80 and simple_char(number, case) is some(simple) { simple.second is none }

  prove has_no_ascii_pair
}
