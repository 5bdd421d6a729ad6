// Reads text into rows of bytes, one for each letter, that can be compared all at once.
//
// Common letters and accents have codes of their own. A text with any other, or with too many
// letters, also keeps the part of its Spelling that the rows can't tell.

import masks
import ./diagonals { Agreement }
import ./distance { Edits, edits_between }
import ./forms { Opening }
import ./letters { Accent, Case, Spelling, is_accent, spell }
import ./word_table { Key }

// A row is padded with zeros, and can be loaded from two letters early.
const row_size = 64
const margin = 2
const max_letters = row_size - margin - 2

// Two texts are the same word exactly when their Readings are equal.
pub type Reading {
  pub readonly size: Size = 0,
  codes: [u8; row_size] = [0; row_size],
  marks: [u8; row_size] = [0; row_size],
  spilled_letters: List<Char> = [],
  spilled_accents: List<Accent> = [],
}

// Everyday text is read a byte at a time from a table, and the rest goes by its Spelling.
pub inline fn Reading.new(text: Str, case: Case) -> Reading {
  var reading = Reading {}
  if not reading.read_by_table(text, case) { reading = Reading.of(spell(text, case)) }
  reading
}

pub fn Reading.of(take spelling: Spelling) -> Reading {
  Spelling { letters, accents } = take spelling
  var reading = Reading { size: letters.size }
  var is_coded = letters.size <= max_letters
  for at, letter in letters.first_items(max_letters) {
    code = code_of(letter)
    reading.codes[margin + at] = code else shared_code(letter)
    if code is none { is_coded = false }
  }

  if not is_coded {
    reading.spilled_letters = letters
    reading.spilled_accents = accents
  } else if marks_of(accents) is some(marks) {
    reading.marks = marks
  } else {
    reading.spilled_accents = accents
  }

  reading
}

pub fn Reading.letters(self) -> List<Char> {
  if not @is_coded() { return @spilled_letters }
  @letter_codes().map(letter_of)
}

pub fn Reading.letter_codes(self) -> [u8] { @codes[margin..margin + @size] }

// Returns true if the codes say what every letter is.
pub fn Reading.is_coded(self) -> Bool { @spilled_letters.is_empty() }

// The codes of a word's first letters, padded with zeros.
pub const head_size = 16
pub type Head = [u8; head_size]

pub inline fn Reading.head(self) -> Head {
  var head = [u8(0); head_size]
  for at in 0..head_size { head[at] = @codes[margin + at] }
  head
}

// Returns true if the head says what every letter is.
pub fn Reading.fits_head(self) -> Bool { @is_coded() and @size <= head_size }

pub fn Reading.opening(self) -> Opening { opening_of(@head(), @spilled_letters) }

// `letters` may be left empty if they all have codes.
pub inline fn opening_of(head: Head, letters: [Char]) -> Opening {
  var opening = Opening { codes: head.load_le64(0) }
  for at, letter in letters.first_items(8) {
    if code_of(letter) is none {
      opening.second_bytes |= u64(Int(letter) / 255 % 255 + 1) << (8 * at)
    }
  }

  opening
}

pub inline fn Reading.key(self) -> Key {
  var key = Key { letters: hash_row(@codes, @size), accents: hash_row(@marks, @size) }
  for letter in @spilled_letters { key.letters = mix(key.letters, u64(Int(letter))) }
  for accent in @spilled_accents {
    key.accents = mix(mix(key.accents, u64(accent.position)), u64(Int(accent.mark)))
  }

  key
}

// A row of zeros has the hash 0.
inline fn hash_row(row: [u8; row_size], size: Size) -> u64 {
  var hash = mix(mix(0, row.load_le64(margin)), row.load_le64(margin + 8))
  if size > head_size {
    for at in head_size..row_size by 8 { hash = mix(hash, row.load_le64(at)) }
  }

  hash
}

fn mix(hash: u64, more: u64) -> u64 {
  odd: u64 = 0x9e37_79b9_7f4a_7c15
  ((hash ^ more) *% odd) ^ (hash ^ more).mul_high(odd)
}

// Returns true if `agreement_with` tells the exact edits to any word that fits its head.
pub fn Reading.is_measured_by_head(self) -> Bool { @is_coded() and @size <= head_size - 2 }

pub inline fn Reading.agreement_with(self, word: Head) -> Agreement {
  Agreement {
    behind2: masks.bitmask_x16(at => word[at] == @codes[margin + at - 2]),
    behind1: masks.bitmask_x16(at => word[at] == @codes[margin + at - 1]),
    level: masks.bitmask_x16(at => word[at] == @codes[margin + at]),
    ahead1: masks.bitmask_x16(at => word[at] == @codes[margin + at + 1]),
    ahead2: masks.bitmask_x16(at => word[at] == @codes[margin + at + 2]),
  }
}

// Returns none if it takes more than `limit` edits.
pub inline fn Reading.edits_to(self, other: Reading, limit: Edits) -> Edits? {
  if not (@is_coded() and other.is_coded()) {
    return edits_between(@letters(), other.letters(), limit)
  }

  if not (@is_measured_by_head() and other.size <= head_size) {
    return edits_between(@letter_codes(), other.letter_codes(), limit)
  }

  edits = diagonals.count_edits(@agreement_with(other.head()))
  if edits <= limit { Int(edits) } else { none }
}

// A letter's code is its place here, counting from 1.
const coded_letters: List<Char> = List.filled_by(95, at => Char(u8(' ' + at)))
  + "æðþÆÐÞ¡¿".char_list()
  + "абвгдежзиклмнопрстуфхцчшщъыьэюяђєѕіјљњћџґ".char_list()
  + "АБВГДЕЖЗИКЛМНОПРСТУФХЦЧШЩЪЫЬЭЮЯЂЄЅІЈЉЊЋЏҐ".char_list()
  + "αβγδεζηθικλμνξοπρςστυφχψωΑΒΓΔΕΖΗΘΙΚΛΜΝΞΟΠΡΣΤΥΦΧΨΩ".char_list()

const space_code = 1

// Every coded letter takes one or two bytes of UTF-8.
const two_byte_end = 0x800

const codes_by_char: List<u8?> = List.filled_by(two_byte_end, number => {
  u8((try coded_letters.find_where(letter => Int(letter) == number)) + 1)
})

fn code_of(letter: Char) -> u8? { try codes_by_char.get(Int(letter)) }

pub fn letter_of(code: u8) -> Char { coded_letters[Int(code) - 1] }

// Any other letter borrows a code, so equal letters still have equal codes.
fn shared_code(letter: Char) -> u8 { u8(Int(letter) % 255 + 1) }

// Returns none unless each accent has a code, and a letter to itself.
fn marks_of(accents: [Accent]) -> [u8; row_size]? {
  var marks = [u8(0); row_size]
  for accent in accents {
    at = margin + accent.position - 1
    if marks[at] != 0 { return none }
    marks[at] = try mark_code(accent.mark)
  }

  marks
}

// The combining marks, and then the letters that stand for their own accents.
fn mark_code(mark: Char) -> u8? {
  if mark is '\u{300}'..='\u{36f}' { return u8(Int(mark) - 0x300 + 1) }
  u8(0x71 + try stroked_letters.find(mark))
}

const stroked_letters: List<Char> = "đĐħĦıłŁøØŧŦœŒß".char_list()

// What one byte adds to the rows: up to two letters, since ß is two.
data Step { codes: u16 = 0, marks: u16 = 0, count: u32 = 0 }

// This overflows the rows, so the loop needs only one test.
const give_up = Step { count: max_letters + 1 }

// A byte's step depends on the byte before it, which chooses a page of the table. There's one for
// most bytes, one for after whitespace, and one for each byte that starts a character of two.
const step_count = 512 + two_byte_end + 64
type PageStart = u16 where it <= step_count - 256
const page_after: [PageStart; 256] = page_starts()
const ignoring_case: List<Step> = steps(:ignored)
const keeping_case: List<Step> = steps(:significant)

fn page_starts() -> [PageStart; 256] {
  var starts: [PageStart; 256] = [0; 256]
  for byte in 0..0x80 {
    if Char(u8(byte)).is_space() { starts[byte] = 256 }
  }

  // Only a quarter of such a page can be reached, so they overlap.
  for lead in 0..32 { starts[0xc0 + lead] = u16(512 + 64 * lead - 0x80) }
  starts
}

// The table is worked out from the rules when the package is built.
fn steps(case: Case) -> List<Step> {
  var all = List.filled(step_count, give_up)
  for number in 0..two_byte_end {
    c = Char.of(u32(number)) else panic("the surrogates take three bytes")
    if number >= 0x80 {
      all[512 + number] = step_for(c, case)
    } else if c.is_space() {
      (all[number], all[256 + number]) = (Step { codes: space_code, count: 1 }, Step {})
    } else {
      (all[number], all[256 + number]) = (step_for(c, case), step_for(c, case))
    }
  }

  for lead in 0xc0..0xe0 { (all[lead], all[256 + lead]) = (Step {}, Step {}) }
  all
}

fn step_for(c: Char, case: Case) -> Step {
  if is_accent(c) { return give_up }
  alone = Reading.of(spell("{c}", case))
  if not (1 <= alone.size <= 2 and alone.is_coded() and alone.spilled_accents.is_empty()) {
    return give_up
  }

  Step {
    codes: alone.codes.load_le16(margin),
    marks: alone.marks.load_le16(margin),
    count: u32(alone.size),
  }
}

// No branch here depends on which letters the text has. Returns false if it gave up.
inline fn Reading.read_by_table(edit self, text: Str, case: Case) -> Bool {
  steps = (if case is :ignored { ignoring_case[..] } else { keeping_case[..] })[..step_count]
  var size: Size = 0, page = page_after[' ']
  for byte in text.bytes {
    step = steps[Int(page) + byte]
    page = page_after[byte]
    @codes.store_le16(margin + size, step.codes)
    @marks.store_le16(margin + size, step.marks)
    size += step.count
    if size > max_letters { return false }
  }

  if size > 0 and page == page_after[' '] {
    size -= 1
    @codes[margin + size] = 0
  }

  @size = size
  true
}
