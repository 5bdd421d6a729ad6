import /tests/plain { Letter, Slip }

fn edits(a: Str, b: Str) -> Edits? { edits_between(a.char_list(), b.char_list(), 2) }

test edits {
  "maison", "maison"  => 0
  "maison", "miason"  => 1
  "maison", "maisson" => 1
  "maison", "amisno"  => 2
  "", "ab"            => 2
  "ca", "abc"         => none
  "kitten", "sitting" => none
}

fn expect_plain_distance(a: [Char], b: [Char]) {
  distance = plain.distance(a, b)
  for limit in 0..=2 {
    found = edits_between(a, b, limit)
    expect if distance <= limit { found == distance } else { found is none }
  }
}

test "every pair of short words has the textbook distance" {
  words = plain.all_words("abc", 5).map(word => word.char_list())
  for a in words {
    for b in words { expect_plain_distance(a, b) }
  }
}

test "a mistyped word has the textbook distance" (word: List<Letter>, slips: [Slip; 3]) {
  for count in 0..=3 {
    expect_plain_distance(plain.chars(word), plain.chars(plain.mistype(word, slips[..count])))
  }
}
