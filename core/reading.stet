// Reads text into rows of bytes, one for each letter, that can be compared all at once.
//
// Common letters and accents have codes of their own. A text with any other, or with too many
// letters, also keeps the part of its Spelling that the rows can't tell.

import masks
import ./diagonals { Agreement }
import ./distance { Edits, distance, edits_between, renaming_keeps_distance }
import ./forms { Opening, byte_of }
import ./letters as spelled {
  Accent, Case, Spelling, are_in_order, is_ascii_space, simple_char, spell,
}
import ./word_table { Key }

part proofs/reading

// A row is padded with zeros, and can be loaded from two letters early.
const row_size = 64
const margin = 2
const max_letters = row_size - margin - 2
type Row = [u8; row_size]

// Two texts are the same word exactly when their Readings are equal.
pub type Reading {
  pub readonly size: Size = 0,
  codes: Row = [0; row_size],
  marks: Row = [0; row_size],
  spilled_letters: List<Char> = [],
  spilled_accents: List<Accent> = [],
}
  claim hold_letters(@size, @codes, @spilled_letters, letters_held(@size, @codes, @spilled_letters))

// Everyday text is read a byte at a time from a table, and the rest goes by its Spelling.
pub inline fn Reading.new(text: Str, case: Case) -> Reading {
  claim spell(text, case) returns _ and result.is_of(spell(text, case))
  claim never panics

  var reading = Reading {}
  if read_by_table(text, case, edit reading.codes, edit reading.marks) is some(size) {
    reading.size = size
  } else {
    reading = Reading.of(spell(text, case))
  }

  reading
}

pub fn Reading.of(take spelling: Spelling) -> Reading {
  proved require spelling.is_sound()
  claim result.is_of(spelling)

  Spelling { letters, accents } = take spelling
  var reading = Reading { size: letters.size }
  var is_coded = letters.size <= max_letters
  for at, letter in letters.first_items(max_letters) {
    invariant every i in 0..row_size {
      reading.codes[i] == if i < margin + at { code_at(letters, i - margin) } else { 0 }
    }

    invariant is_coded
      == (letters.size <= max_letters and every i in 0..at { code_of(letters[i]) is not none })

    code = code_of(letter)
    reading.codes[margin + at] = code else shared_code(letter)
    if code is none { is_coded = false }
  }

  if not is_coded {
    reading.spilled_letters = letters
    reading.spilled_accents = accents
  } else if marks_of(accents) is some(marks) {
    reading.marks = marks
  } else {
    reading.spilled_accents = accents
  }

  reading
}

pub fn Reading.letters(self) -> List<Char> {
  claim result == @bare()

  if not @is_coded() { return @spilled_letters }
  letters_of(@letter_codes())
}

pub fn Reading.letter_codes(self) -> [u8] { @codes[margin..margin + @size] }

// Returns true if the codes say what every letter is.
pub fn Reading.is_coded(self) -> Bool { @spilled_letters.is_empty() }

// The codes of a word's first letters, padded with zeros.
pub const head_size = 16
pub type Head = [u8; head_size]

pub inline fn Reading.head(self) -> Head {
  claim every at in 0..head_size { result[at] == @codes[margin + at] }

  var head = [u8(0); head_size]
  for at in 0..head_size { head[at] = @codes[margin + at] }
  head
}

// Returns true if the head says what every letter is.
pub fn Reading.fits_head(self) -> Bool { @is_coded() and @size <= head_size }

pub fn Reading.opening(self) -> Opening {
  claim is_opening_of(result, @bare())

  opening_of(@head(), @spilled_letters)
}

// `letters` may be left empty if they all have codes.
pub inline fn opening_of(head: Head, letters: [Char]) -> Opening {
  claim every at in 0..8 {
    byte_of(result.codes, at) == head[at]
      and byte_of(result.second_bytes, at) == second_byte_at(letters, at)
  }

  proof forms.load_keeps_bytes(head, 0)
  var second_bytes = u64(0)
  for at, letter in letters.first_items(8) {
    invariant every i in 0..8 {
      byte_of(second_bytes, i) == if i < at { second_byte_at(letters, i) } else { 0 }
    }

    proof forms.setting_a_byte(second_bytes, at, second_byte(letter))
    second_bytes |= u64(second_byte(letter)) << (8 * at)
  }

  Opening { codes: head.load_le64(0), second_bytes }
}

fn second_byte(letter: Char) -> u8 {
  if code_of(letter) is none { u8(Int(letter) / 255 % 255 + 1) } else { 0 }
}

pub inline fn Reading.key(self) -> Key {
  claim never panics

  Key {
    letters: hash_letters(@codes, @size, @spilled_letters),
    accents: hash_accents(@marks, @size, @spilled_accents),
  }
}

inline fn hash_letters(codes: Row, size: Size, spilled: [Char]) -> u64 {
  var hash = hash_row(codes, size)
  for letter in spilled { hash = mix(hash, u64(Int(letter))) }
  hash
}

inline fn hash_accents(marks: Row, size: Size, spilled: [Accent]) -> u64 {
  var hash = hash_row(marks, size)
  for accent in spilled {
    hash = mix(mix(hash, u64(accent.position)), u64(Int(accent.mark)))
  }

  hash
}

// A row of zeros has the hash 0.
inline fn hash_row(row: Row, size: Size) -> u64 {
  var hash = mix(mix(0, row.load_le64(margin)), row.load_le64(margin + 8))
  if size > head_size {
    for at in head_size..row_size by 8 { hash = mix(hash, row.load_le64(at)) }
  }

  hash
}

fn mix(hash: u64, more: u64) -> u64 {
  odd: u64 = 0x9e37_79b9_7f4a_7c15
  ((hash ^ more) *% odd) ^ (hash ^ more).mul_high(odd)
}

// Returns true if `agreement_with` tells the exact edits to any word that fits its head.
pub fn Reading.is_measured_by_head(self) -> Bool { @is_coded() and @size <= head_size - 2 }

pub inline fn Reading.agreement_with(self, word: Head) -> Agreement {
  Agreement {
    behind2: masks.bitmask_x16(at => word[at] == @codes[margin + at - 2]),
    behind1: masks.bitmask_x16(at => word[at] == @codes[margin + at - 1]),
    level: masks.bitmask_x16(at => word[at] == @codes[margin + at]),
    ahead1: masks.bitmask_x16(at => word[at] == @codes[margin + at + 1]),
    ahead2: masks.bitmask_x16(at => word[at] == @codes[margin + at + 2]),
  }
}

// Returns none if it takes more than `limit` edits.
pub inline fn Reading.edits_to(self, other: Reading, limit: Edits) -> Edits? {
  spec needed = distance(@bare(), other.bare())

  claim if needed <= limit { result == needed } else { result is none }

  if not (@is_coded() and other.is_coded()) {
    return edits_between(@letters(), other.letters(), limit)
  }

  if not (@is_measured_by_head() and other.size <= head_size) {
    proof codes_keep_distance(@bare(), other.bare(), @letter_codes(), other.letter_codes())
    return edits_between(@letter_codes(), other.letter_codes(), limit)
  }

  proof head_counts_right(self, other.head(), other.bare())
  edits = diagonals.count_edits(@agreement_with(other.head()))
  if edits <= limit { Int(edits) } else { none }
}

// A letter's code is its place here, counting from 1.
const coded_letters: List<Char> = List.filled_by(95, at => Char(u8(' ' + at)))
  + "æðþÆÐÞ¡¿".char_list()
  + "абвгдежзиклмнопрстуфхцчшщъыьэюяђєѕіјљњћџґ".char_list()
  + "АБВГДЕЖЗИКЛМНОПРСТУФХЦЧШЩЪЫЬЭЮЯЂЄЅІЈЉЊЋЏҐ".char_list()
  + "αβγδεζηθικλμνξοπρςστυφχψωΑΒΓΔΕΖΗΘΙΚΛΜΝΞΟΠΡΣΤΥΦΧΨΩ".char_list()

const space_code = 1

// Every coded letter takes one or two bytes of UTF-8.
const two_byte_end = 0x800

const codes_by_char: List<u8?> = List.filled_by(two_byte_end, number => {
  u8((try coded_letters.find_where(letter => Int(letter) == number)) + 1)
})

fn code_of(letter: Char) -> u8? { try codes_by_char.get(Int(letter)) }

pub fn letters_of(codes: [u8]) -> List<Char> {
  proved require every code in codes { is_code(code) }
  claim result == codes.map(code => decoded(code))

  codes.map(code => coded_letters[Int(code) - 1])
}

// Any other letter borrows a code, so equal letters still have equal codes.
fn shared_code(letter: Char) -> u8 { u8(Int(letter) % 255 + 1) }

// Returns none unless each accent has a code, and a letter to itself.
fn marks_of(accents: [Accent]) -> Row? {
  proved require are_in_order(accents, max_letters)
  claim (result is not none) == fit_a_row(accents)
  claim if result is some(row) { is_mark_row(row, accents) }

  var marks = [u8(0); row_size]
  for done, accent in accents {
    invariant fit_a_row(accents[..done]) and is_mark_row(marks, accents[..done])

    at = margin + accent.position - 1
    if marks[at] != 0 { return none }
    marks[at] = try mark_code(accent.mark)
  }

  marks
}

// The combining marks, and then the letters that stand for their own accents.
fn mark_code(mark: Char) -> u8? {
  claim result != 0

  if mark is '\u{300}'..='\u{36f}' { return u8(Int(mark) - 0x300 + 1) }
  u8(0x71 + try special_letters.find(mark))
}

// The letters of `bare_letters` in letters.stet that the table of simple characters reaches.
const special_letters: List<Char> = "đĐħĦıłŁøØŧŦœŒß".char_list()

// What one byte adds to the rows: up to two letters, since ß is two.
data Step { codes: u16 = 0, marks: u16 = 0, count: u32 = 0 }

// This overflows the rows, so the loop needs only one test.
const give_up = Step { count: max_letters + 1 }

// A byte's step depends on the byte before it, which chooses a page of the table. There's one for
// most bytes, one for after whitespace, and one for each byte that starts a character of two.
const step_count = 512 + two_byte_end + 64
type PageStart = u16 where it <= step_count - 256
const page_after: [PageStart; 256] = page_starts()
const step_tables = StepTables.new()

type StepTables { ignoring_case: List<Step>, keeping_case: List<Step> }
  claim are_steps(@ignoring_case, :ignored) and are_steps(@keeping_case, :significant)

spec fn are_steps(steps: [Step], case: Case) -> Bool {
  steps.size == step_count and every at, step in steps { step == step_at(at, case) }
}

fn StepTables.new() -> StepTables {
  StepTables {
    ignoring_case: List.filled_by(step_count, at => step_at(at, :ignored)),
    keeping_case: List.filled_by(step_count, at => step_at(at, :significant)),
  }
}

inline fn StepTables.for_case(self, case: Case) -> [Step] {
  claim are_steps(result, case)

  (if case is :ignored { @ignoring_case[..] } else { @keeping_case[..] })[..step_count]
}

fn page_starts() -> [PageStart; 256] {
  claim every byte in 0..256 { result[byte] == page_start(u8(byte)) }

  var starts: [PageStart; 256] = [0; 256]
  for byte in 0..256 { starts[byte] = page_start(u8(byte)) }
  starts
}

fn page_start(before: u8) -> PageStart {
  // Only a quarter of such a page can be reached, so they overlap.
  if 0xc0 <= before < 0xe0 { return 512 + 64 * u16(before - 0xc0) - 0x80 }
  if is_ascii_space(before) { 256 } else { 0 }
}

// The table is worked out from the simple characters when the package is built.
fn step_at(at: Size, case: Case) -> Step {
  if at >= 512 { return step_for(at - 512, case) }
  byte = at % 256
  if byte >= 0x80 {
    return if 0xc0 <= byte < 0xe0 { Step {} } else { give_up }
  }

  if not is_ascii_space(byte) { return step_for(byte, case) }
  if at < 256 { Step { codes: space_code, count: 1 } } else { Step {} }
}

fn step_for(number: Int, case: Case) -> Step {
  simple = simple_char(number, case) else return give_up
  first: u16 = code_of(simple.first) else return give_up
  mark: u16 = if simple.mark is some(mark) { mark_code(mark) else return give_up } else { 0 }
  letter = simple.second else return Step { codes: first, marks: mark, count: 1 }
  second: u16 = code_of(letter) else return give_up
  Step { codes: first + 256 * second, marks: 256 * mark, count: 2 }
}

// Fills two empty rows and returns the number of letters, or none if it gave up. No branch here
// depends on which letters the text has.
inline fn read_by_table(text: Str, case: Case, edit codes: Row, edit marks: Row) -> Size? {
  spec letters = spelled.trimmed_letters(text, case)
  spec accents = spelled.table_accents(text, text.size, case)

  proved require is_code_row(codes, []) and is_mark_row(marks, [])
  claim if result is some(size) {
    spelled.is_in_table(text, text.size, case)
      and size == letters.size
      and are_coded(letters)
      and is_code_row(codes, letters)
      and fit_a_row(accents)
      and is_mark_row(marks, accents)
  }

  proof tables_are_right()
  steps = step_tables.for_case(case)
  var size: Size = 0, page = page_after[' ']
  for done, byte in text.bytes {
    // The rows have what `spell` has gathered by this byte.
    invariant has_read(codes, marks, size, text, done, case)
    invariant page == page_at(text, done) and size <= max_letters

    spec (old_codes, old_marks, start) = (codes, marks, size)
    step = steps[Int(page) + byte]
    page = page_after[byte]
    codes.store_le16(margin + size, step.codes)
    marks.store_le16(margin + size, step.marks)
    size += step.count
    if size > max_letters { return none }
    proof step_adds_its_byte(step, text, done, case)
    proof one_more_byte(old_codes, old_marks, codes, marks, start, step, text, done, case)
  }

  if size > 0 and page == page_after[' '] {
    size -= 1
    codes[margin + size] = 0
  }

  size
}
