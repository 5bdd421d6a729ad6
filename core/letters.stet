// Reads text as a row of bare letters, with the accents kept to one side.

import unicode
import ./hangul
import ./vowel_signs { is_tone_mark, may_have_parts, with_whole_signs }

part proofs/letters

// Whether a capital is the same letter as its lower case.
pub type Case = ignored | significant

// `position` is the number of letters up to and including the one that carries the mark.
pub data Accent { position: Size, mark: Char }

// Two texts are the same word exactly when their Spellings are equal.
pub data Spelling { letters: List<Char> = [], accents: List<Accent> = [] }

pub spec fn Spelling.is_sound(self) -> Bool { are_in_order(@accents, @letters.size) }

// Each accent is on one of the letters, and they go from left to right.
pub spec fn are_in_order(accents: [Accent], letter_count: Int) -> Bool {
  every j, accent in accents {
    1 <= accent.position <= letter_count
      and every i in 0..j { accents[i].position <= accent.position }
  }
}

// Parts a spelling after `count` letters, if it has that many. Each accent stays on its letter.
pub fn Spelling.cut(self, count: Size) -> (Spelling, Spelling) {
  claim result.0.letters == @letters.first_items(count)
  claim result.0.letters + result.1.letters == @letters
  claim if @is_sound() { result.0.is_sound() and result.1.is_sound() }

  var head = Spelling { letters: @letters.first_items(count) }
  var tail = Spelling { letters: @letters[head.letters.size..] }
  for accent in @accents {
    if accent.position <= count {
      head.accents.push(accent)
    } else {
      tail.accents.push(Accent { ..accent, position: accent.position - count })
    }
  }

  (head, tail)
}

// Invisible characters and whitespace at either end are dropped, and any other run of whitespace
// is one space.
pub fn spell(text: Str, case: Case) -> Spelling {
  tested claim result == spell_by_rules(text, case)
  claim result.is_sound()
  claim if is_in_table(text, text.size, case) { result.is_by_table(text, case) }

  spell_by_table(text, case) else spell_by_rules(text, case)
}

// A character that is one letter, or two as ß is, with at most one accent, which is on the last.
pub data Simple { first: Char, second: Char?, mark: Char? }

// These reach the end of Cyrillic, and are worked out from the rules when the package is built.
const table_size = 0x530
const ignoring_case: List<Simple?> = List.filled_by(table_size, at => simple_by_rules(at, :ignored))

const keeping_case: List<Simple?> =
  List.filled_by(table_size, at => simple_by_rules(at, :significant))

pub fn simple_char(number: Int, case: Case) -> Simple? {
  try if case is :ignored { ignoring_case.get(number) } else { keeping_case.get(number) }
}

fn simple_by_rules(number: Int, case: Case) -> Simple? {
  c = try Char.of(u32(number))
  if is_accent(c) { return none }
  spelling = spell_by_rules("{c}", case)
  if spelling.letters.size > 2 or spelling.accents.size > 1 { return none }
  Simple {
    first: try spelling.letters.first(),
    second: spelling.letters.get(1),
    mark: spelling.accents.first()?.mark,
  }
}

pub fn is_ascii_space(number: Int) -> Bool { number == ' ' or '\t' <= number <= '\r' }

// The fast path. Returns none unless the text is all simple characters and ASCII whitespace.
fn spell_by_table(text: Str, case: Case) -> Spelling? {
  claim if result is some(spelling) { spelling.is_sound() }
  claim if is_in_table(text, text.size, case) {
    result is some(spelling) and spelling.is_by_table(text, case)
  }

  var letters = List<Char>(), accents = List<Accent>(), is_after_space = true
  letters.reserve(text.size)
  spec var done = 0
  for c in text.chars {
    invariant 0 <= done <= text.size and _rest == text[done..]
    invariant letters.size <= done and accents.size <= done
    invariant are_in_order(accents, letters.size - Int(is_after_space))
    invariant if is_in_table(text, text.size, case) {
      letters == table_letters(text, done, case)
        and accents == table_accents(text, done, case)
        and is_after_space == follows_space(text, done)
    }

    proof ascii_is_one_letter(Int(c), case)
    spec done += utf8_width(text[done])
    if is_ascii_space(Int(c)) {
      if not is_after_space { letters.push(' ') }
    } else {
      simple = try simple_char(Int(c), case)
      letters.push(simple.first)
      if simple.second is some(second) { letters.push(second) }
      if simple.mark is some(mark) { accents.push(Accent { position: letters.size, mark }) }
    }

    is_after_space = is_ascii_space(Int(c))
  }

  if is_after_space { _ = letters.pop() }
  Spelling { letters, accents }
}

fn spell_by_rules(text: Str, case: Case) -> Spelling {
  claim result.is_sound()

  decomposed = decompose_visible(text)
  var spelling = Spelling {}, is_after_space = false
  for (at, c) in unicode.char_indices(decomposed) {
    if c.is_space() {
      is_after_space = not spelling.letters.is_empty()
    } else {
      if is_after_space { spelling.letters.push(' ') }
      is_after_space = false
      spelling.add(c, decomposed, at, case)
    }
  }

  spelling
}

// NFD comes last, since it doesn't put accents in order across an invisible character or a sign's
// first part.
fn decompose_visible(text: Str) -> Text {
  if not (text.chars.any(unicode.is_default_ignorable) or may_have_parts(text)) {
    return unicode.nfd(text)
  }

  unicode.nfd(with_whole_signs(unicode.split_where(text, unicode.is_default_ignorable).join("")))
}

// Adds `c`, which is at byte `at` of decomposed text. Each rule for a single character is here.
fn Spelling.add(edit self, c: Char, text: Str, at: Size, case: Case) {
  // An accent on a letter is kept, and is never a letter itself.
  claim if is_accent(c) and old @letters.size > 0 {
    @letters == old @letters
      and @accents == old @accents + [Accent { position: @letters.size, mark: c }]
  }

  claim if (old self).is_sound() { @is_sound() }

  // A Korean jamo is its keys. Outside a syllable it stands for its own accent, so no two forms are
  // spelled alike.
  if hangul.keys_of(c) is some((first, second)) {
    @letters.push(first)
    if second is some(key) { @letters.push(key) }
    if not hangul.is_in_syllable(c, text, at) { @add_accent(c) }
    return
  }

  // A mark with no letter before it is a letter, since a lesson may ask for just that mark.
  if is_accent(c) and not @letters.is_empty() {
    @add_accent(c)
    return
  }

  if @letters.last() is some(last) and recomposed(last, c) is some(whole) {
    @letters[@letters.size - 1] = whole
    return
  }

  letter = if case is :ignored { unicode.fold_char(c) } else { c }
  if bare_letters(letter) is some(bare) {
    for part in bare.chars {
      invariant _rest == bare or @letters.size > 0

      @letters.push(part)
    }

    @add_accent(letter)  // It has no combining mark, so the letter stands for its own accent.
  } else {
    @letters.push(if is_apostrophe(letter) { '\'' } else { letter })
  }
}

fn Spelling.add_accent(edit self, mark: Char) {
  @accents.push(Accent { position: @letters.size, mark })
}

// NFD also takes apart letters that have no accent, such as Bengali's vowel sign o, and those are
// put back together.
fn recomposed(first: Char, second: Char) -> Char? {
  // These never compose, so this saves a search.
  is_kana_or_han = second is '\u{3040}'..='\u{9fff}'
  if is_kana_or_han { none } else { unicode.compose_chars(first, second) }
}

// These are all read alike, since phones type a curly one where keyboards type a straight one.
pub fn is_apostrophe(c: Char) -> Bool { c is '\'' | '‘' | '’' | 'ʼ' }

// Not every combining mark is an accent. The vowel signs of Hindi or Thai are letters.
pub fn is_accent(c: Char) -> Bool {
  // Unicode classes the halfwidth voicing marks as letters.
  if c is '\u{ff9e}' | '\u{ff9f}' { return true }
  if unicode.category(c) is not :nonspacing_mark { return false }
  is_tone_mark(c)
    or unicode.script(c) is :inherited | :cyrillic | :hebrew | :arabic | :syriac
    or nuktas.has(c)
}

// The dots that give a letter another sound, in every script that has them.
const nuktas: [Char] = [
  '\u{93c}', '\u{9bc}', '\u{a3c}', '\u{abc}', '\u{afd}', '\u{afe}', '\u{aff}', '\u{b3c}', '\u{c3c}',
  '\u{cbc}', '\u{1b34}', '\u{1be6}', '\u{1c37}', '\u{a9b3}', '\u{110ba}', '\u{11173}', '\u{111ca}',
  '\u{11236}', '\u{112e9}', '\u{1133b}', '\u{1133c}', '\u{11446}', '\u{114c3}', '\u{115c0}',
  '\u{116b7}', '\u{1183a}', '\u{11943}', '\u{11d42}', '\u{11f5a}', '\u{1e94a}',
]

// What a learner types for a special letter that Unicode doesn't decompose.
table bare_letters(letter: Char) -> Str? {
  'đ'  => "d"
  'Đ'  => "D"
  'ħ'  => "h"
  'Ħ'  => "H"
  'ı'  => "i"
  'ł'  => "l"
  'Ł'  => "L"
  'ø'  => "o"
  'Ø'  => "O"
  'ŧ'  => "t"
  'Ŧ'  => "T"
  'œ'  => "oe"
  'Œ'  => "OE"
  'ß'  => "ss"
  'ẞ'  => "SS"
  else => none
}
