part of reading

// What a padded row has for letter `at`.
pub spec fn code_at(letters: [Char], at: Int) -> u8 {
  claim (result != 0) == (0 <= at < letters.size and at < max_letters)

  if 0 <= at < letters.size and at < max_letters { any_code(letters[at]) } else { 0 }
}

spec fn any_code(letter: Char) -> u8 {
  opaque

  claim result != 0
  claim if code_of(letter) is some(code) {
    result == code and is_code(code) and decoded(code) == letter
  }

  tables_are_right()
  code_of(letter) else shared_code(letter)
}

pub spec fn is_code(code: u8) -> Bool { 1 <= code <= coded_letters.size }

pub spec fn decoded(code: u8) -> Char { coded_letters.get(Int(code) - 1) else ' ' }

pub spec fn are_coded(letters: [Char]) -> Bool {
  letters.size <= max_letters and every letter in letters { code_of(letter) is not none }
}

spec fn is_code_row(row: Row, letters: [Char]) -> Bool {
  every at in 0..row_size { row[at] == code_at(letters, at - margin) }
}

pub spec fn is_head_of(head: Head, letters: [Char]) -> Bool {
  every at in 0..head_size { head[at] == code_at(letters, at) }
}

pub spec fn second_byte_at(letters: [Char], at: Int) -> u8 {
  if 0 <= at < letters.size { second_byte(letters[at]) } else { 0 }
}

pub spec fn is_opening_of(opening: Opening, letters: [Char]) -> Bool {
  opaque

  every at in 0..8 {
    byte_of(opening.codes, at) == code_at(letters, at)
      and byte_of(opening.second_bytes, at) == second_byte_at(letters, at)
  }
}

pub proof fn close_word_is_found(
  typed: Opening,
  word: Opening,
  a: [Char],
  b: [Char],
  limit: Edits,
) {
  require is_opening_of(typed, a) and is_opening_of(word, b) and distance(a, b) <= limit
  claim typed.finds(word, limit)

  unfold is_opening_of(word, b)
  forms.close_words_share_a_hash(typed, word, a, b, limit)
}

// Each accent has a code, and a letter to itself.
spec fn fit_a_row(accents: [Accent]) -> Bool {
  every j, accent in accents {
    mark_code(accent.mark) is not none and every i in 0..j { accents[i].position < accent.position }
  }
}

spec fn mark_at(accents: [Accent], position: Int) -> u8 {
  claim result == 0 or any accent in accents { accent.position == position }
  claim every accent in accents {
    if accent.position == position and fit_a_row(accents) { mark_code(accent.mark) == result }
  }

  last = accents.last() else return 0
  if last.position == position { return mark_code(last.mark) else 0 }
  mark_at(accents[..accents.size - 1], position)
}

spec fn is_mark_row(row: Row, accents: [Accent]) -> Bool {
  every at in 0..row_size { row[at] == mark_at(accents, at - margin + 1) }
}

spec fn hold_letters(size: Int, codes: Row, spilled: [Char], letters: [Char]) -> Bool {
  size == letters.size
    and is_code_row(codes, letters)
    and if are_coded(letters) { spilled.is_empty() } else { spilled == letters }
}

spec fn letters_held(size: Int, codes: Row, spilled: [Char]) -> [Char] {
  opaque

  if not (spilled.is_empty() and 0 <= size <= max_letters) { return spilled }
  codes[margin..margin + size].map(code => decoded(code))
}

// The letters that a Reading stands for.
pub spec fn Reading.bare(self) -> [Char] { letters_held(@size, @codes, @spilled_letters) }

// This says what each field holds, so a spelling has just one Reading.
pub spec fn Reading.is_of(self, spelling: Spelling) -> Bool {
  spelling.is_sound()
    and @bare() == spelling.letters
    and if are_coded(spelling.letters) and fit_a_row(spelling.accents) {
      is_mark_row(@marks, spelling.accents) and @spilled_accents.is_empty()
    } else {
      is_mark_row(@marks, []) and @spilled_accents == spelling.accents
    }
}

proof fn accents_read_back(a: [Accent], b: [Accent], most: Int) {
  require are_in_order(a, most) and are_in_order(b, most) and fit_a_row(a) and fit_a_row(b)
  require every position in 1..most + 1 { mark_at(a, position) == mark_at(b, position) }
  decreases a.size
  claim a == b

  if a.last() is some(last) {
    prove mark_at(b, last.position) == mark_at(a, last.position) > 0
  }

  if b.last() is some(last) {
    prove mark_at(a, last.position) == mark_at(b, last.position) > 0
  }

  if a.last() is some(x) and b.last() is some(y) {
    accents_read_back(a[..a.size - 1], b[..b.size - 1], x.position - 1)
  }
}

// Two texts are the same word exactly when their Readings are equal.
pub proof fn equal_as_spellings(a: Reading, of_a: Spelling, b: Reading, of_b: Spelling) {
  require a.is_of(of_a) and b.is_of(of_b)
  claim (a == b) == (of_a == of_b)

  if a == b and are_coded(of_a.letters) and fit_a_row(of_a.accents) and fit_a_row(of_b.accents) {
    accents_read_back(of_a.accents, of_b.accents, max_letters)
  }
}

pub spec fn are_codes_of(codes: [u8], letters: [Char]) -> Bool {
  are_coded(letters)
    and codes.size == letters.size
    and every at, code in codes { code == code_at(letters, at) }
}

pub proof fn head_has_the_codes(head: Head, letters: [Char]) {
  spec codes = head[..head.find_or_end(0)]

  require is_head_of(head, letters) and are_coded(letters) and letters.size <= head_size

  claim are_codes_of(codes, letters) and every code in codes { is_code(code) }
  claim codes.map(code => decoded(code)) == letters
}

pub proof fn codes_keep_distance(a: [Char], b: [Char], a_codes: [u8], b_codes: [u8]) {
  require are_codes_of(a_codes, a) and are_codes_of(b_codes, b)
  claim distance(a_codes, b_codes) == distance(a, b)

  // No two coded letters share a code.
  renaming_keeps_distance(a, b, a_codes, b_codes)
}

pub proof fn heads_tell_letters(a: Head, of_a: [Char], b: Head, of_b: [Char]) {
  require is_head_of(a, of_a) and is_head_of(b, of_b)
  claim if of_a == of_b { a == b }
  claim if a == b
      and are_coded(of_a)
      and are_coded(of_b)
      and max(of_a.size, of_b.size) <= head_size {
    of_a == of_b
  } by {
    prove every at in 0..head_size { of_a.get(at) == of_b.get(at) }
  }
}

// Accents don't change which bucket a word is in.
pub proof fn same_letters_hash_alike(a: Reading, b: Reading) {
  require a.bare() == b.bare()
  claim a.key().letters == b.key().letters
}

proof fn mask_is_diagonal(mask: u16, d: Int, typed: Reading, head: Head, word: [Char]) {
  require -2 <= d <= 2 and is_head_of(head, word)
  require every at in 0..16 {
    has_bit(mask, at) == (head[at] == typed.codes[margin + at + d])
  }

  claim diagonals.is_diagonal(mask, d, typed.bare(), word, typed.is_coded() and are_coded(word))
}

// A word's head never needs more edits than the word, and needs just as many if both words fit.
pub proof fn head_counts_right(typed: Reading, head: Head, word: [Char]) {
  spec agree = typed.agreement_with(head)

  require is_head_of(head, word)

  claim diagonals.count_edits(agree) <= distance(typed.bare(), word)
  claim if typed.is_measured_by_head() and are_coded(word) and word.size <= head_size {
    diagonals.count_edits(agree) == min(distance(typed.bare(), word), 3)
  }

  mask_is_diagonal(agree.behind2, -2, typed, head, word)
  mask_is_diagonal(agree.behind1, -1, typed, head, word)
  mask_is_diagonal(agree.level, 0, typed, head, word)
  mask_is_diagonal(agree.ahead1, 1, typed, head, word)  // Kept to match the other four.
  mask_is_diagonal(agree.ahead2, 2, typed, head, word)
  diagonals.count_is_right(agree, typed.bare(), word, typed.is_coded() and are_coded(word))
}

// The build works this out, so a proof can rely on it.
const codes_read_back: Bool = every number in 0..two_byte_end { reads_back(number) }

fn reads_back(number: Int) -> Bool {
  some(some(code)) = codes_by_char.get(number) else return true
  coded_letters.get(Int(code) - 1) is some(letter) and Int(letter) == number
}

proof fn tables_are_right() {
  claim every letter: Char {
    if code_of(letter) is some(code) { is_code(code) and decoded(code) == letter }
  }

  claim every byte in 0..256 { page_after[byte] == page_start(u8(byte)) }

  prove codes_read_back
}

spec fn page_at(text: [u8], at: Int) -> Int {
  require 0 <= at <= text.size

  page_start(if at == 0 { ' ' } else { text[at - 1] })
}

// The rows have what the table makes of the first `count` bytes.
spec fn has_read(codes: Row, marks: Row, size: Int, text: [u8], count: Int, case: Case) -> Bool {
  require 0 <= count <= text.size <= 1 << 48

  letters = spelled.table_letters(text, count, case)
  accents = spelled.table_accents(text, count, case)
  spelled.is_in_table(text, count, case)
    and letters.size == size
    and are_coded(letters)
    and is_code_row(codes, letters)
    and are_in_order(accents, size)
    and fit_a_row(accents)
    and is_mark_row(marks, accents)
}

spec fn Step.adds(self, letters: [Char], mark: Char?) -> Bool {
  @count == letters.size <= 2
    and are_coded(letters)
    and @codes == code_at(letters, 0) + 256 * Int(code_at(letters, 1))
    and if mark is some(accent) {
      mark_code(accent) is some(code)
        and @count > 0
        and @marks == Int(code) * if @count == 1 { 1 } else { 256 }
    } else {
      @marks == 0
    }
}

proof fn step_adds_its_byte(step: Step, text: [u8], at: Int, case: Case) {
  require 0 <= at < text.size and is_utf8(text)
  require step == step_at(page_at(text, at) + text[at], case) and step.count <= max_letters
  claim spelled.is_table_byte(text, at, case)
  claim step.adds(spelled.added_letters(text, at, case), spelled.added_mark(text, at, case))

  if at > 0 and spelled.starts_a_pair(text[at - 1]) { prove utf8_whole(text, at - 1) }
}

spec fn stores(before: Row, after: Row, start: Int, pair: u16) -> Bool {
  every at in 0..row_size {
    after[at]
      == if at == start {
        pair % 256
      } else if at == start + 1 {
        pair / 256
      } else {
        u16(before[at])
      }
  }
}

proof fn one_more_byte(
  codes: Row,
  marks: Row,
  new_codes: Row,
  new_marks: Row,
  size: Int,
  step: Step,
  text: [u8],
  at: Int,
  case: Case,
) {
  require 0 <= at < text.size <= 1 << 48 and has_read(codes, marks, size, text, at, case)
  require spelled.is_table_byte(text, at, case) and size + step.count <= max_letters
  require step.adds(spelled.added_letters(text, at, case), spelled.added_mark(text, at, case))
  require stores(codes, new_codes, margin + size, step.codes)
  require stores(marks, new_marks, margin + size, step.marks)
  claim has_read(new_codes, new_marks, size + step.count, text, at + 1, case)

  letters = spelled.table_letters(text, at + 1, case)
  prove are_coded(letters)
  prove is_code_row(new_codes, letters)
}
