// Reads Korean jamo as the keys of the standard two-set keyboard.

// Unicode has a modern jamo in up to three forms: to start a syllable, to end one, and loose. A key
// is named by the loose one. These are in the order of the forms that syllables are made of.
const starts: List<Char> = "ㄱㄲㄴㄷㄸㄹㅁㅂㅃㅅㅆㅇㅈㅉㅊㅋㅌㅍㅎ".char_list()
const vowels: List<Char> = "ㅏㅐㅑㅒㅓㅔㅕㅖㅗㅘㅙㅚㅛㅜㅝㅞㅟㅠㅡㅢㅣ".char_list()
const ends: List<Char> = "ㄱㄲㄳㄴㄵㄶㄷㄹㄺㄻㄼㄽㄾㄿㅀㅁㅂㅄㅅㅆㅇㅈㅊㅋㅌㅍㅎ".char_list()

// Returns the one or two keys of a modern jamo, and none for any other character.
pub fn keys_of(c: Char) -> (Char, Char?)? {
  jamo = match c {
    '\u{1100}'..='\u{1112}' => starts[Int(c) - 0x1100]
    '\u{1161}'..='\u{1175}' => vowels[Int(c) - 0x1161]
    '\u{11a8}'..='\u{11c2}' => ends[Int(c) - 0x11a8]
    'ㄱ'..='ㅣ' => c
    else => return none
  }

  keys_of_loose(jamo)
}

// A jamo that takes Shift, such as ㄲ, is one key.
table keys_of_loose(jamo: Char) -> (Char, Char?) {
  'ㄳ' => ('ㄱ', 'ㅅ')
  'ㄵ' => ('ㄴ', 'ㅈ')
  'ㄶ' => ('ㄴ', 'ㅎ')
  'ㄺ' => ('ㄹ', 'ㄱ')
  'ㄻ' => ('ㄹ', 'ㅁ')
  'ㄼ' => ('ㄹ', 'ㅂ')
  'ㄽ' => ('ㄹ', 'ㅅ')
  'ㄾ' => ('ㄹ', 'ㅌ')
  'ㄿ' => ('ㄹ', 'ㅍ')
  'ㅀ' => ('ㄹ', 'ㅎ')
  'ㅄ' => ('ㅂ', 'ㅅ')
  'ㅘ' => ('ㅗ', 'ㅏ')
  'ㅙ' => ('ㅗ', 'ㅐ')
  'ㅚ' => ('ㅗ', 'ㅣ')
  'ㅝ' => ('ㅜ', 'ㅓ')
  'ㅞ' => ('ㅜ', 'ㅔ')
  'ㅟ' => ('ㅜ', 'ㅣ')
  'ㅢ' => ('ㅡ', 'ㅣ')
  else => (jamo, none)
}

// Returns true if `jamo`, at byte `at` of decomposed text, is part of a whole modern syllable.
pub fn is_in_syllable(jamo: Char, text: Str, at: Size) -> Bool {
  match jamo {
    '\u{1100}'..='\u{1112}' => starts_syllable(text, at)
    '\u{1161}'..='\u{1175}' => starts_syllable(text, at - jamo_bytes)
    '\u{11a8}'..='\u{11c2}' => starts_syllable(text, at - 2 * jamo_bytes)
    else => false
  }
}

const jamo_bytes = 3

fn starts_syllable(text: [u8], at: Int) -> Bool {
  text.decode_char(at) is some(('\u{1100}'..='\u{1112}', _))
    and text.decode_char(at + jamo_bytes) is some(('\u{1161}'..='\u{1175}', _))
}
