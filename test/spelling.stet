// Every claim goes by `spell`, so none would notice if it were wrong. This tries it on all of
// Unicode.

import forgiving { Case, Match, Vocabulary }
import unicode
import /core/letters { Spelling, spell }

// The fast path's table ends here.
const end_of_cyrillic = 0x530

fn main() {
  for case in Case.all {
    check_each_pair(case)
    check_each_accented_letter(case)
    check_each_nukta_and_voicing_mark(case)
    check_that_a_character_is_one_letter(case)
  }

  check_that_letters_differ()
  check_that_equal_texts_divide_alike()
  check_each_opening_capital()
}

fn chars_below(end: Int) -> List<Char> {
  List.filled_by(end, number => Char.of(u32(number))).filter_map(c => c)
}

// A soft hyphen adds nothing to a word, but sends it by the rules and not by the table.
fn check_each_pair(case: Case) {
  chars = chars_below(end_of_cyrillic)
  for first in chars {
    for second in chars {
      if spell("{first}{second}", case) != spell("{first}{second}\u{ad}", case) {
        panic("the table misspells characters {Int(first)} and {Int(second)}")
      }
    }
  }
}

// These are all the characters that Unicode takes apart into a letter and some common accents.
fn check_each_accented_letter(case: Case) {
  var count = 0
  for c in chars_below(0x11_0000) {
    parts = unicode.nfd("{c}").char_list()
    has_accents = parts.size > 1 and parts[1..].all(mark => mark is '\u{300}'..='\u{36f}')
    if not (has_accents and unicode.is_letter(parts[0])) { continue }
    count += 1
    if not is_accented("{c}", parts[0], case) {
      panic("character {Int(c)} isn't one accented letter")
    }
  }

  if count < 700 { panic("only {count} accented letters were tried") }
}

// Unicode gives each of these two kinds a combining class, which it sorts marks by.
fn check_each_nukta_and_voicing_mark(case: Case) {
  (han_mark, virama) = ('\u{16ff0}', '\u{94d}')  // Theirs are the only classes between these two.
  burmese_tone = '\u{1037}'                      // It has a nukta's class, but isn't one.
  var count = 0
  for c in chars_below(0x11_0000) {
    [mark] = unicode.nfkd("{c}").char_list() else continue
    if c == burmese_tone or not (sorts_before(han_mark, mark) and sorts_before(mark, virama)) {
      continue
    }

    count += 1
    if not is_accented("क{c}", 'क', case) { panic("character {Int(c)} isn't an accent") }
  }

  if count < 30 { panic("only {count} marks were tried") }
}

fn sorts_before(first: Char, second: Char) -> Bool {
  first != second and unicode.nfd("{second}{first}") == "{first}{second}"
}

// Returns true if `letter` is one letter in either normal form, and is `bare` with an accent.
fn is_accented(letter: Str, bare: Char, case: Case) -> Bool {
  vocabulary = Vocabulary.new(["12"], case)
  word = "1{letter}2"
  [word, unicode.nfd(word)].all(typed => {
    vocabulary.check(word, typed) is :correct
      and vocabulary.check(typed, "1{bare}2") is :accent_slip
      and vocabulary.near(typed) == [Match { word: "12", edits: 1 }]
  })
}

// This leaves out the characters that NFC replaces, since Unicode doesn't mean them to be typed.
fn check_that_a_character_is_one_letter(case: Case) {
  for c in chars_below(0x11_0000) {
    if c.is_space() or unicode.is_default_ignorable(c) or unicode.nfc("{c}") != "{c}" { continue }
    parts = unicode.nfd("{c}")
    letter_count = match c {
      'ß' | 'ẞ' | 'œ' | 'Œ' => 2
      '가'..='힣' | '\u{1100}'..='\u{11ff}' | 'ㄱ'..='ㅣ' => parts.char_list().sum(key_count)
      else => 1
    }

    if ["{c}", parts].any(text => spell(text, case).letters.size != letter_count) {
      panic("character {Int(c)} has the wrong number of letters")
    }
  }
}

// The jamo that take two keys: as a vowel, at the end of a syllable, and loose.
const double_jamo: List<Char> =
  "\u{116a}\u{116b}\u{116c}\u{116f}\u{1170}\u{1171}\u{1174}".char_list()
    + "\u{11aa}\u{11ac}\u{11ad}\u{11b0}\u{11b1}\u{11b2}\u{11b3}\u{11b4}\u{11b5}\u{11b6}\u{11b9}".char_list()
    + "ㄳㄵㄶㄺㄻㄼㄽㄾㄿㅀㅄㅘㅙㅚㅝㅞㅟㅢ".char_list()

fn key_count(jamo: Char) -> Int {
  if double_jamo.has(jamo) { 2 } else { 1 }
}

// If two letters had one spelling, a wrong answer would be marked correct.
fn check_that_letters_differ() {
  var seen = Map<Spelling, Text>()
  for c in chars_below(0x11_0000) {
    is_mark = unicode.category(c) is :nonspacing_mark | :spacing_mark
    if not (unicode.is_letter(c) or is_mark) or unicode.is_default_ignorable(c) { continue }
    parts = unicode.nfd("{c}")
    if seen.get_or_insert(spell("{c}", :significant), parts) != parts {
      panic("character {Int(c)} is spelled as another letter is")
    }
  }
}

// Otherwise a sentence could be correct and still have a fault in its marks.
fn check_that_equal_texts_divide_alike() {
  vocabulary = Vocabulary.new([])
  for c in chars_below(0x11_0000) {
    expected = "a{c}b 1{c}2 {c}3 {c}-4 -{c}5"
    spelled = Text.from_chars(spell(expected, :ignored).letters)
    for answer in [unicode.nfd(expected), spelled] {
      marking = vocabulary.check_sentence(expected, answer)
      if marking.verdict is :correct and marking.marks.any(m => m is not :pair(_, _, :correct)) {
        panic("character {Int(c)} divides words in only one of its forms")
      }
    }
  }
}

// İ is left out, since its small letter, i, has lost its accent.
fn check_each_opening_capital() {
  vocabulary = Vocabulary.new([], :significant)
  for c in chars_below(0x11_0000) {
    small = unicode.lower_char(c)
    if small != c and c != 'İ' and vocabulary.check_sentence("{c}", "{small}").verdict != :typo {
      panic("the small letter isn't forgiven for character {Int(c)}")
    }
  }
}
