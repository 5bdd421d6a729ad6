// Puts together the vowel signs that can be typed in parts, though Unicode doesn't take them apart.

// Parts are paired from the left. A tone mark inside am counts as typed before it.
pub fn with_whole_signs(text: Str) -> Text {
  var chars = List<Char>()
  for c in text.chars {
    if chars.last() is some(last) and whole_sign(last, c) is some(sign) {
      chars[chars.size - 1] = sign
    } else if chars is [.., ring, tone] and is_tone_mark(tone) and whole_am(ring, c) is some(am) {
      chars[chars.size - 2] = tone
      chars[chars.size - 1] = am
    } else {
      chars.push(c)
    }
  }

  Text.from_chars(chars)
}

// A quick test that spares most texts a copy. It can be wrong only by saying true. Parts are common
// in these scripts and pairs are rare, so the loop doesn't branch on them.
pub fn may_have_parts(text: Str) -> Bool {
  if not text.bytes.has(0xe0) { return false }  // Each part's UTF-8 begins with this byte.
  var last: u8 = 0, most: u8 = 0
  for c in text.chars {
    weight = weights.get(Int(c)) else 0
    most = max(most, last + weight)
    last = weight
  }

  most >= 2
}

// A part weighs 1, but the ring of am is enough alone, since a tone mark may follow it.
type Weight = u8 where it <= 2

const weights: List<Weight> = List.filled_by(0xf00, number => match number {
  0xe4d | 0xecd => 2
  0xe40 | 0xec0 | 0x93e | 0x945 | 0x947 | 0x948 | 0xabe | 0xac5 | 0xac7 | 0xac8 => 1
  else => 0
})

// These are Thai's and Lao's.
pub fn is_tone_mark(c: Char) -> Bool { c is '\u{e48}'..='\u{e4b}' | '\u{ec8}'..='\u{ecb}' }

fn whole_sign(first: Char, second: Char) -> Char? {
  match (first, second) {
    ('\u{e40}', '\u{e40}') => '\u{e41}'                           // Thai ae
    ('\u{ec0}', '\u{ec0}') => '\u{ec1}'                           // Lao ei
    ('\u{93e}', '\u{945}') | ('\u{945}', '\u{93e}') => '\u{949}'  // Devanagari candra o
    ('\u{93e}', '\u{947}') | ('\u{947}', '\u{93e}') => '\u{94b}'  // Devanagari o
    ('\u{93e}', '\u{948}') | ('\u{948}', '\u{93e}') => '\u{94c}'  // Devanagari au
    ('\u{abe}', '\u{ac5}') | ('\u{ac5}', '\u{abe}') => '\u{ac9}'  // Gujarati candra o
    ('\u{abe}', '\u{ac7}') | ('\u{ac7}', '\u{abe}') => '\u{acb}'  // Gujarati o
    ('\u{abe}', '\u{ac8}') | ('\u{ac8}', '\u{abe}') => '\u{acc}'  // Gujarati au
    else => whole_am(first, second)
  }
}

table whole_am(ring: Char, aa: Char) -> Char? {
  '\u{e4d}' | '\u{e32}' => '\u{e33}'  // Thai
  '\u{ecd}' | '\u{eb2}' => '\u{eb3}'  // Lao
  _         | _         => none
}
