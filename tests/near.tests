import forgiving { Match, Vocabulary }
import ./plain { Letter, Slip }

test "the closest words come first, as the vocabulary wrote them" {
  french = Vocabulary.new(["mais", "raison", "Maison", "saison", "chien"])
  expect french.near("maison").map(found => (found.word, found.edits))
    == [("Maison", 0), ("raison", 1), ("saison", 1), ("mais", 2)]
}

test "dropping an accented letter is one edit, however many bytes it takes" {
  word = each("viêt", "việt", "vie\u{323}\u{302}t", "viøt", "viọ\u{300}t")
  expect Vocabulary.new([word]).near("vit", 1) == [Match { word, edits: 1 }]
  expect Vocabulary.new(["vit"]).near(word, 1) == [Match { word: "vit", edits: 1 }]
}

test "dropping a vowel sign is one edit, however many parts Unicode gives it" {
  (word, typed) = each(("বোন", "বন"), ("கொடி", "கடி"), ("ನೋಡು", "ನಡು"))
  expect Vocabulary.new([word]).near(typed, 1) == [Match { word, edits: 1 }]
  expect Vocabulary.new([word]).check(word, typed) == :typo
}

test "blank and repeated words are left out" {
  french = Vocabulary.new(["été", "", " ", "ÉTÉ", "e\u{301}te\u{301}", "ete"])
  expect french.word_count() == 2
  expect french.near("ete").map(found => found.word) == ["été", "ete"]
}

test "has needs the right accents" {
  french = Vocabulary.new(["côte", "côté"])
  expect french.has("côte") and french.has(" CÔTÉ ")
  expect not french.has(each("cote", "coté", "côt", ""))
}

test "a word may be of any length" {
  long = "abc".repeat(10_000)
  expect Vocabulary.new([long]).near("x{long}y") == [Match { word: long, edits: 2 }]
}

fn expect_plain_matches(words: [Text], answers: [Text]) {
  texts = words.map(word => word[..])
  vocabulary = Vocabulary.new(texts)
  for typed in answers {
    for limit in 0..=2 {
      matches = vocabulary.near(typed, limit).map(found => ("{found.word}", Int(found.edits)))
      expect matches == plain.near(texts, typed, limit)
    }
  }
}

test "near agrees with a full scan for every short word" {
  expect_plain_matches(plain.all_words("aábc", 3), plain.all_words("aábc", 4))
}

// The longer words here run past the letters that are hashed.
test "near agrees with a full scan on variants of a word" (word: [Letter; 20], slips: [Slip; 8]) {
  for size in 4..=word.size {
    var variants: List<Text> = [plain.text(word[..size])]
    for pair in slips.chunks(2) {
      variants.push(plain.text(plain.mistype(word[..size], pair[..1])))
      variants.push(plain.text(plain.mistype(word[..size], pair)))
    }

    expect_plain_matches(variants, variants)
  }
}

// These are too many to be one group, so they're filed by their next eight letters.
test "near agrees with a full scan on hundreds of words that begin alike" (
  slips: [Slip; 2],
  at: u8,
) {
  opening: List<Letter> = [:b, :zhe, :a, :b, :gothic, :a, :a, :b]
  words = plain.all_words("abж", 5).map(ending => plain.text(opening) + ending)
  typed = opening + [Letter.a, :zhe, :b, :b, :a, :zhe, :a][..at % 8]
  expect_plain_matches(words, [
    plain.text(plain.mistype(typed, slips[..1])),
    plain.text(plain.mistype(typed, slips)),
  ])
}
