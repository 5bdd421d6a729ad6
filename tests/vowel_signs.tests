import forgiving { Case, Match, Vocabulary }
import random
import unicode

fn vocabulary() -> Vocabulary { Vocabulary.new("ทำงาน น้ำ แมว ທຳ को કો".words().list()) }

test "a vowel sign that's typed in parts is correct, and is found" {
  (expected, answer) = each(
    ("ทำงาน", "ท\u{e4d}\u{e32}งาน"),
    ("น้ำ", "น\u{e4d}\u{e49}\u{e32}"),
    ("น้ำ", "น\u{e49}\u{e4d}\u{e32}"),
    ("แมว", "\u{e40}\u{e40}มว"),
    ("ທຳ", "ທ\u{ecd}\u{eb2}"),
    ("को", "क\u{93e}\u{947}"),
    ("કો", "ક\u{ac7}\u{abe}"),
  )

  expect vocabulary().check(expected, answer) == :correct
  expect vocabulary().near(answer, 0) == [Match { word: expected, edits: 0 }]
}

test "a missing tone mark or a missing part is still a slip" {
  expect vocabulary().check("น้ำ", "น\u{e4d}\u{e32}") == :accent_slip
  expect vocabulary().check("แมว", "เมว") == :typo
  expect vocabulary().check("को", "का") == :different_word
}

// Each row is a sign as it's usually written, and then the other ways to type it.
const ways: List<List<Str>> = [
  ["\u{e41}", "\u{e40}\u{e40}"],
  ["\u{e33}", "\u{e4d}\u{e32}"],
  ["\u{e48}\u{e33}", "\u{e48}\u{e4d}\u{e32}", "\u{e4d}\u{e48}\u{e32}"],
  ["\u{e4b}\u{e33}", "\u{e4b}\u{e4d}\u{e32}", "\u{e4d}\u{e4b}\u{e32}"],
  ["\u{ec1}", "\u{ec0}\u{ec0}"],
  ["\u{eb3}", "\u{ecd}\u{eb2}"],
  ["\u{ec8}\u{eb3}", "\u{ec8}\u{ecd}\u{eb2}", "\u{ecd}\u{ec8}\u{eb2}"],
  ["\u{ecb}\u{eb3}", "\u{ecb}\u{ecd}\u{eb2}", "\u{ecd}\u{ecb}\u{eb2}"],
  ["\u{949}", "\u{93e}\u{945}", "\u{945}\u{93e}"],
  ["\u{94b}", "\u{93e}\u{947}", "\u{947}\u{93e}"],
  ["\u{94c}", "\u{93e}\u{948}", "\u{948}\u{93e}"],
  ["\u{ac9}", "\u{abe}\u{ac5}", "\u{ac5}\u{abe}"],
  ["\u{acb}", "\u{abe}\u{ac7}", "\u{ac7}\u{abe}"],
  ["\u{acc}", "\u{abe}\u{ac8}", "\u{ac8}\u{abe}"],
  ["\u{9cb}", "\u{9c7}\u{9be}"],  // Unicode itself takes this one apart.
]

// Some of these are marks that Unicode sorts with a tone mark.
const neighbors: List<Str> = [
  "",
  "",
  "น",
  "क",
  "É",
  " ",
  "-",
  "\u{301}",
  "\u{e38}",
  "\u{e49}",
  "\u{93c}",
]

test "it makes no difference how a sign is typed, in any text" (seed: u32, case: Case) {
  var rng = random.new(seed), usual = "", typed = ""
  for _ in 0..rng.between(1, 4) {
    before = neighbors[rng.below(neighbors.size)]
    row = ways[rng.below(ways.size)]
    parts = row[rng.below(row.size)].char_list().map(part => "{part}")
    usual.add(before + row[0])
    typed.add(before + parts.join(if rng.chance(0.2) { "\u{200c}" } else { "" }))
  }

  for (listed, answer) in [(usual[..], typed[..]), (typed[..], usual[..])] {
    listing = Vocabulary.new([listed], case)
    expect listing.has(answer) and listing.has(unicode.nfd(answer))
    expect listing.check(listed, answer) == :correct
    expect listing.near("{answer}x", 1).size == 1
    marking = listing.check_sentence(listed, answer)
    expect marking.verdict == :correct and marking.marks.all(mark => mark is :pair(_, _, :correct))
  }
}

test "no other two characters of these scripts are one sign" {
  block = each(0x900, 0xa80, 0xe00, 0xe80)
  chars = List.filled_by(0x80, at => Char.of(u32(block + at))).filter_map(c => c)
  singles = Vocabulary.new(chars.map(c => "x{c}").map(text => text[..]))
  for first in chars {
    for second in chars {
      pair = "{first}{second}"
      is_one = unicode.nfc(pair).char_count() == 1
        or chars.any(c => unicode.nfd("{c}") == pair)
        or ways.any(row => row[0].char_count() == 1 and row.has(pair))
      expect singles.has("x{pair}") == is_one
    }
  }
}

test "parts are paired from the left, and only across a tone mark in am" {
  empty = Vocabulary.new([])
  expect empty.check("\u{e41}\u{e40}", "\u{e40}\u{e40}\u{e40}") == :correct
  expect empty.check("क\u{94b}\u{93e}", "क\u{93e}\u{947}\u{93e}") == :correct
  (expected, answer) = each(
    ("น\u{e48}\u{e41}", "น\u{e40}\u{e48}\u{e40}"),
    ("น\u{e41}\u{e48}", "น\u{e40}\u{e48}\u{e40}"),
    ("น\u{e41}", "น\u{e40} \u{e40}"),
    ("น\u{301}\u{e33}", "น\u{e4d}\u{301}\u{e32}"),
    ("क\u{94b}\u{93c}", "क\u{93e}\u{93c}\u{947}"),
  )

  expect empty.check(expected, answer) == :different_word
}
