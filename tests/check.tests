import forgiving { Case, Match, Tolerance, Verdict, Vocabulary }
import random
import unicode
import /bench/typing { capitalized }
import ./helpers { lenient }
import ./plain

fn in_french(expected: Str, answer: Str) -> Verdict {
  words = "poisson poison ou où mère père élève cœur maison raison attention intention eau il"
  Vocabulary.new(words.words().list()).check(expected, answer)
}

test in_french {
  "élève", "élève"                 => :correct
  "élève", " E\u{301}le\u{300}ve " => :correct
  "élève", "eleve"                 => :accent_slip
  "élève", "èléve"                 => :accent_slip
  "maison", "maîson"               => :accent_slip
  "cœur", "coeur"                  => :accent_slip
  "élève", "élve"                  => :typo
  "élève", "elev"                  => :typo
  "poisson", "poissno"             => :typo
  "eau", "eua"                     => :typo
  "attention", "atentoin"          => :typo
  "maison", "naison"               => :typo  // This is as close to "raison".
  "très bien", "tresbien"          => :typo  // This phrase isn't in the vocabulary.
  "poisson", "poison"              => :different_word
  "poisson", "POISON "             => :different_word
  "où", "ou"                       => :different_word
  "mère", "pere"                   => :different_word  // This is "père" without its accent.
  "attention", "ntention"          => :different_word  // This is closer to "intention".
  "poisson", "piossno"             => :different_word
  "il", "ik"                       => :different_word
  "maison", "xyzzy"                => :different_word
  "eau", " "                       => :different_word
}

test "the allowance goes by letters, and not by bytes" {
  empty = Vocabulary.new([])
  expect empty.check("ça", "çs") == :different_word
  expect empty.check("спасибо", "спосиба") == :different_word
  expect empty.check("спасибо", "спасиба") == :typo
  expect empty.check("карандаш", "корондаш") == :typo
}

test "a lesson can choose its tolerance" {
  french = Vocabulary.new(["maison"])
  expect french.check("maison", "amisno", Tolerance { two_edits_from: 6 }) == :typo
  expect french.check("maison", "maisno", Tolerance { one_edit_from: 7 }) == :different_word
  expect french.check("maison", "maisno", Tolerance { max_edits: 0 }) == :different_word
  expect french.check("maison", "maîson", Tolerance { max_edits: 0 }) == :accent_slip
  expect french.check("attention", "atentoin", Tolerance { max_edits: 1 }) == :different_word
}

test "a word that's too short for one edit isn't allowed two" {
  french = Vocabulary.new(["attention"])
  strict = Tolerance { one_edit_from: 10 }
  expect french.check("attention", each("attentoin", "atentoin"), strict) == :different_word
  expect french.check("attentions", each("attentoins", "atentoins"), strict) == :typo
}

test "case can tell two words apart" {
  german = Vocabulary.new(["Essen", "essen", "Haus"], :significant)
  expect german.check("Essen", "essen") == :different_word
  expect german.check("Haus", "haus") == :typo
}

fn german_words() -> List<Str> {
  "Haus Maus mein dein wurde würde schon schön Bude müde Essen essen".words().list()
}

fn in_german(expected: Str, answer: Str) -> Verdict {
  Vocabulary.new(german_words(), :significant).check(expected, answer)
}

test in_german {
  "Dein", "Dein"   => :correct
  "müde", "mude"   => :accent_slip
  "Haus", "haus"   => :typo
  "Haus", "Haos"   => :typo
  "Haus", "xaus"   => :typo
  "mein", "Mein"   => :typo
  "würde", "Würde" => :typo
  "müde", "Mude"   => :typo
  "Essen", "EsSen" => :typo
  "Essen", "essen" => :different_word
  "Haus", "maus"   => :different_word
  "mein", "Dein"   => :different_word
  "würde", "Wurde" => :different_word
  "Schön", "Schon" => :different_word
  "Bude", "Mude"   => :different_word  // This has the letters of "müde".
}

test "a word with the wrong capital is only another word if the vocabulary has it" {
  german = Vocabulary.new(german_words().filter(word => word != "Maus"), :significant)
  expect german.check("Haus", "maus") == :typo
}

test "capitals still count in has, near and word_count" {
  german = Vocabulary.new(german_words(), :significant)
  expect not german.has("maus")
  expect german.near("maus", 1)
    == [Match { word: "Haus", edits: 1 }, Match { word: "Maus", edits: 1 }]
  expect german.word_count() == 12
}

test "only a vocabulary where capitals count has a table for them" {
  words: [Str] = ["haus", "maus"]
  expect Vocabulary.new(words).table_bytes() < Vocabulary.new(words, :significant).table_bytes()
}

test "an invisible character between two accents doesn't make another word" {
  vietnamese = Vocabulary.new(["việt", "viết"])
  typed = "viê\u{200b}\u{323}t"
  expect vietnamese.check("viết", typed) == :different_word
  expect vietnamese.check("việt", typed) == :correct
}

test "a missing nukta or voicing mark is an accent slip" {
  (expected, answer) =
    each(("జ\u{c3c}", "జ"), ("\u{1109a}", "\u{11099}"), ("ક\u{afd}", "ક"), ("ｶﾞｽ", "ｶｽ"))
  expect Vocabulary.new([]).check(expected, answer) == :accent_slip
}

test "a blank isn't forgiven when the expected answer is a lone mark" {
  mark = each("\u{301}", "\u{e48}")
  expect Vocabulary.new([mark]).has(mark)
  expect Vocabulary.new([]).check(mark, "") == :different_word
}

test "no word of a crowded vocabulary is excused as another" {
  texts = plain.all_words("aáb", 4)
  vocabulary = Vocabulary.new(texts.map(text => text[..]))
  for expected in texts {
    for answer in texts {
      verdict = vocabulary.check(expected, answer, lenient)
      expect verdict == if answer == expected { :correct } else { :different_word }
    }
  }
}

fn expect_plain_verdicts(seed: u32, texts: [Text], case: Case) {
  var rng = random.new(seed)
  count = rng.between(1, 20)
  words = rng.sample(texts[1..].map(text => text[..]), count)
  vocabulary = Vocabulary.new(words, case)
  for expected in [words[0], texts[rng.below(texts.size)][..]] {
    allowed = (expected.char_count() - 1).clamp(0, 2)
    for answer in texts {
      verdict = vocabulary.check(expected, answer, lenient)
      expect verdict.name == plain.verdict(words, expected, answer, allowed)
    }
  }
}

test "check agrees with the plain version" (seed: u32) {
  expect_plain_verdicts(seed, plain.all_words("aábc", 4), :ignored)
}

test "check agrees with the plain version when capitals count" (seed: u32) {
  expect_plain_verdicts(seed, plain.all_words("aáAÁbB", 3), :significant)
}

test "no word is excused as another, whatever capitals it's listed or typed with" {
  // Each pair is two words, and the last two pairs take the slow paths.
  (right, other) = each(
    ("haus", "maus"),
    ("schön", "schon"),
    ("søn", "son"),
    ("мышь", "тишь"),
    ("οδός", "οδούς"),
    ("տուն", "շուն"),
    ("ich sehe dort das haus", "ich sehe dort das maus"),
  )

  listed = each(capitalizations(other))
  vocabulary = Vocabulary.new([listed], each(Case.all))
  for expected in capitalizations(right) {
    for answer in capitalizations(other) {
      expect vocabulary.check(expected, answer, lenient) == :different_word
    }
  }
}

fn capitalizations(word: Str) -> List<Text> {
  first = word.first_chars(1)
  [word, capitalized(word), first + unicode.upper(word[first.size..]), unicode.upper(word)]
}
