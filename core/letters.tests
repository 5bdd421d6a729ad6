import unicode
import /tests/plain

fn bare(text: Str) -> Text {
  var out = ""
  for letter in spell(text, :ignored).letters { out.push_char(letter) }
  out
}

fn is_same(a: Str, b: Str) -> Bool { spell(a, :ignored) == spell(b, :ignored) }

test bare {
  ""                      => ""
  "Élève"                 => "eleve"
  "Łódź"                  => "lodz"
  "Straße"                => "strasse"
  "CŒUR"                  => "coeur"
  "lærer"                 => "lærer"
  "ёлка"                  => "елка"
  "שָׁלוֹם"                  => "שלום"
  "कुल"                    => "कुल"
  " \ttrès \u{a0} bien\n" => "tres bien"
}

test is_same {
  "café", "cafe\u{301}"            => true
  "ệ", "e\u{302}\u{323}"           => true
  "ΟΔΌΣ", "οδός"                   => true
  "l’eau", "l'eau"                 => true
  "‘aʼ", "'a'"                     => true
  "\u{feff}poi\u{ad}son", "poison" => true
  "café", "cafe"                   => false
  "café", "cafè"                   => false
  "côte", "cotê"                   => false
  "Maße", "Masse"                  => false
  "søn", "son"                     => false
}

test "an accented letter is one letter, composed or not" {
  letter = each("é", "ñ", "ệ", "ǖ", "ø", "ǿ", "İ", "ᾄ", "й", "が", "ọ\u{300}", "\u{95b}", "ก่", "بَ")
  text = each(unicode.nfc(letter), unicode.nfd(letter))
  spelling = spell(text, each(Case.all))
  expect spelling.letters.size == 1 and not spelling.accents.is_empty()
}

test "each special letter is its plain one with an accent, in the same case" {
  special = spell("đ Đ ħ Ħ ı İ ł Ł ø Ø ŧ Ŧ œ Œ ß ẞ", :significant)
  expect special.letters == "d D h H i I l L o O t T oe OE ss SS".char_list()
  expect special.accents.size == 16
}

test "points and tone marks are accents" {
  cyrillic = "\u{483}"
  hebrew = "\u{5b0}\u{5bc}\u{5c1}"
  arabic = "\u{618}\u{64e}\u{656}"
  syriac = "\u{730}"
  thai_and_lao = "\u{e48}\u{e49}\u{e4a}\u{e4b}\u{ec8}\u{ec9}\u{eca}\u{ecb}"
  for mark in each(cyrillic, hebrew, arabic, syriac, thai_and_lao).chars {
    expect spell("a{mark}", :ignored)
      == Spelling { letters: ['a'], accents: [Accent { position: 1, mark }] }
  }
}

test "vowel signs and viramas are letters" {
  sign = each('\u{93f}', '\u{941}', '\u{94d}', '\u{bcd}', '\u{e34}', '\u{e38}', '\u{eb4}')
  expect spell("a{sign}", :ignored) == Spelling { letters: ['a', sign] }
}

test "a capital is another letter when case is significant" {
  expect spell("Éa", :significant).letters == ['E', 'a']
}

test "a spelling is cut as its text would be" {
  words = plain.all_words("aéœ\u{1ec7}", 3)
  for head in words {
    for tail in words {
      parts = (spell(head, :ignored), spell(tail, :ignored))
      expect spell(head + tail, :ignored).cut(parts.0.letters.size) == parts
    }
  }
}

test "the normal form of a text makes no difference" (text: Text, case: Case) {
  expect spell(unicode.nfc(text), case) == spell(text, case)
  expect spell(unicode.nfd(text), case) == spell(text, case)
}

test "an invisible character makes no difference, wherever it is" {
  case = each(Case.all)
  invisible = each("\u{ad}", "\u{34f}", "\u{200d}", "\u{fe0f}", "\u{3164}")

  // These have letters, spaces, accents that Unicode reorders, and parts that it joins.
  for text in plain.all_words("ê \u{323}\u{301}\u{94d}\u{9c7}\u{9be}", 3) {
    for at in 0..=text.size {
      if not text.is_boundary(at) { continue }
      expect spell("{text[..at]}{invisible}{text[at..]}", case) == spell(text, case)
    }
  }
}

test "the fast path agrees with the rules for each character in its table" {
  case = each(Case.all)
  for code in 0..=table_size {
    c = Char.of(u32(code)) else panic("the table ends before the surrogates")
    for text in ["{c}", "é{c}", "{c}\u{323}", " {c}", "{c} ", "{c} É", "a {c} b", "a  {c}"] {
      expect spell(text, case) == spell_by_rules(text, case)
    }
  }
}

test "the fast path agrees with the rules on every short mix of spaces, pairs and accents" {
  case = each(Case.all)
  for text in plain.all_words(" \téßŒa", 4) {
    expect spell_by_table(text, case) == spell_by_rules(text, case)
  }
}

test "ordinary words take the fast path" {
  expect spell_by_table(each("Très bien", "aujourd'hui", "Ёлка", "οδός"), :ignored) is not none
}
