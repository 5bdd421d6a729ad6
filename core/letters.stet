// Reads text as a row of bare letters, with the accents kept to one side.

import unicode

// Whether a capital is the same letter as its lower case.
pub type Case = ignored | significant

// `position` is the number of letters up to and including the one that carries the mark.
pub data Accent { position: Size, mark: Char }

// Two texts are the same word exactly when their Spellings are equal.
pub data Spelling { letters: List<Char> = [], accents: List<Accent> = [] }

// Invisible characters and whitespace at either end are dropped, and any other run of whitespace
// is one space.
pub fn spell(text: Str, case: Case) -> Spelling {
  tested claim result == spell_by_rules(text, case)

  spell_by_table(text, case) else spell_by_rules(text, case)
}

// A character that is one letter with at most one accent.
data Simple { letter: Char, folded: Char, mark: Char? }

// This reaches the end of Cyrillic, and is worked out from the rules when the package is built.
const simple_chars: List<Simple?> = List.filled_by(0x530, code => simple_char(code))

fn simple_char(code: Int) -> Simple? {
  c = try Char.of(u32(code))
  if is_accent(c) { return none }
  text = "{c}"
  spelling = spell_by_rules(text, :significant)
  folded = spell_by_rules(text, :ignored)
  if spelling.letters.size != 1 or spelling.accents.size > 1 { return none }
  if folded.accents != spelling.accents { return none }
  Simple {
    letter: spelling.letters[0],
    folded: folded.letters[0],
    mark: spelling.accents.first()?.mark,
  }
}

// The fast path. Returns none unless the text is simple characters with single spaces between them.
fn spell_by_table(text: Str, case: Case) -> Spelling? {
  var spelling = Spelling {}
  spelling.letters.reserve(text.size)
  for c in text.chars {
    if c == ' ' {
      if (try spelling.letters.last()) == ' ' { return none }
      spelling.letters.push(' ')
    } else {
      simple = try (try simple_chars.get(Int(c)))
      spelling.letters.push(if case is :ignored { simple.folded } else { simple.letter })
      if simple.mark is some(mark) { spelling.add_accent(mark) }
    }
  }

  if text.ends_with(" ") { none } else { spelling }
}

fn spell_by_rules(text: Str, case: Case) -> Spelling {
  var spelling = Spelling {}, is_after_space = false
  for c in unicode.nfd(text).chars {
    if c.is_space() {
      is_after_space = not spelling.letters.is_empty()
    } else if not unicode.is_default_ignorable(c) {
      if is_after_space { spelling.letters.push(' ') }
      is_after_space = false
      spelling.add(c, case)
    }
  }

  spelling
}

// Adds one character of decomposed text.
fn Spelling.add(edit self, c: Char, case: Case) {
  // A mark with no letter before it is a letter, since a lesson may ask for just that mark.
  if is_accent(c) and not @letters.is_empty() {
    @add_accent(c)
    return
  }

  letter = if case is :ignored { unicode.fold_char(c) } else { c }
  if bare_letters(letter) is some(bare) {
    for part in bare.chars { @letters.push(part) }
    @add_accent(letter)  // It has no combining mark, so the letter stands for its own accent.
  } else {
    // Phones type a curly apostrophe where keyboards type a straight one.
    @letters.push(if letter is '‘' | '’' | 'ʼ' { '\'' } else { letter })
  }
}

fn Spelling.add_accent(edit self, mark: Char) {
  @accents.push(Accent { position: @letters.size, mark })
}

// Not every combining mark is an accent. The vowel signs of Hindi or Thai are letters.
pub fn is_accent(c: Char) -> Bool {
  if unicode.category(c) is not :nonspacing_mark { return false }
  is_nukta = c is '\u{93c}' | '\u{9bc}' | '\u{a3c}' | '\u{abc}' | '\u{b3c}' | '\u{cbc}'
  is_thai_or_lao_tone = c is '\u{e48}'..='\u{e4b}' | '\u{ec8}'..='\u{ecb}'
  is_nukta
    or is_thai_or_lao_tone
    or unicode.script(c) is :inherited | :cyrillic | :hebrew | :arabic | :syriac
}

// What a learner types for a special letter that Unicode doesn't decompose.
table bare_letters(letter: Char) -> Str? {
  'đ'  => "d"
  'Đ'  => "D"
  'ħ'  => "h"
  'Ħ'  => "H"
  'ı'  => "i"
  'ł'  => "l"
  'Ł'  => "L"
  'ø'  => "o"
  'Ø'  => "O"
  'ŧ'  => "t"
  'Ŧ'  => "T"
  'œ'  => "oe"
  'Œ'  => "OE"
  'ß'  => "ss"
  'ẞ'  => "SS"
  else => none
}
