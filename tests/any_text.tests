// Compares the package with a plain version that has no index and no shortcut, on every kind of
// text.

import forgiving { Case, Verdict, Vocabulary }
import random { Rng }
import unicode
import /bench/language
import /bench/typing { mistype_keys }
import /core/letters { Spelling, spell }
import ./helpers { lenient }
import ./plain

data Listed { text: Text, spelling: Spelling }

fn plain_list(texts: [Text], case: Case) -> List<Listed> {
  var seen = Set<Spelling>()
  texts
    .map(text => Listed { text, spelling: spell(text, case) })
    .filter(word => not word.spelling.letters.is_empty() and seen.add(word.spelling))
}

// Anything over two edits counts as three.
fn plain_edits(a: Spelling, b: Spelling) -> Int {
  if (a.letters.size - b.letters.size).abs() > 2 { return 3 }
  min(plain.distance(a.letters, b.letters), 3)
}

fn plain_verdict(words: [Listed], expected: Spelling, typed: Spelling, is_other: Bool) -> Verdict {
  if typed == expected { return :correct }
  if is_other { return :different_word }
  edits = plain_edits(typed, expected)
  if edits > (expected.letters.size - 1).clamp(0, 2) { return :different_word }
  if words.any(word => word.spelling == typed or plain_edits(word.spelling, typed) < edits) {
    return :different_word
  }

  if edits == 0 { :accent_slip } else { :typo }
}

// Its arguments are all read with case ignored.
fn is_another_word(words: [Listed], expected: Spelling, typed: Spelling) -> Bool {
  (words.any(word => word.spelling == typed) and typed != expected)
    or (words.any(word => word.spelling.letters == typed.letters)
      and typed.letters != expected.letters)
}

fn expect_plain_answers(texts: [Text], case: Case, exercises: [language.Exercise]) {
  vocabulary = Vocabulary.new(texts.map(text => text[..]), case)
  words = plain_list(texts, case)
  caseless = plain_list(texts, :ignored)
  expect vocabulary.word_count() == words.size
  for exercise in exercises {
    typed = spell(exercise.answer, case)
    expect vocabulary.has(exercise.answer) == words.any(word => word.spelling == typed)
    is_other = case is :significant
      and is_another_word(
        caseless,
        spell(exercise.expected, :ignored),
        spell(exercise.answer, :ignored),
      )

    expect vocabulary.check(exercise.expected, exercise.answer, lenient)
      == plain_verdict(words, spell(exercise.expected, case), typed, is_other)

    scanned = words
      .map(word => (word.text[..], plain_edits(word.spelling, typed)))
      .sorted_by(((_, edits)) => edits)
    for limit in 0..=2 {
      expect vocabulary.near(exercise.answer, limit).map(found => (found.word, Int(found.edits)))
        == scanned.filter(((_, edits)) => edits <= limit)
    }
  }
}

// Each alphabet is its keys, with a bar between them.
const alphabets: List<Text> = [
  "a|b",
  "a|b|c|é|è|e|E|s|ß|œ|o| ",
  "к|о|т|ё|е|Ё|й|и|σ|ς|Σ",
  "a|e|é|\u{301}|\u{323}|ệ|\u{ad}|’|'| |\t|\u{a0}|\u{0}",
  "a|b|語|言|한|𐌰|ש|\u{5b8}|ə|\u{0}",
  "a|\u{4ef2}|\u{4ff1}|\u{14cf3}",  // These share a code, and the last shares its second byte too.
]

test "variants of a word get the plain answers, in any script and at any length" (seed: u32) {
  var rng = random.new(seed)
  keys = alphabets[rng.below(alphabets.size)].split('|').list()
  size = if rng.chance(0.9) { rng.below(20) } else { rng.between(58, 66) }
  word = List.filled_by(size, _ => keys[rng.below(keys.size)])
  padding = if rng.chance(0.1) { " ".repeat(rng.between(230, 260)) } else { "" }
  variants = List.filled_by(16, at => mistype_keys(edit rng, word, keys, at % 3).join("") + padding)
  exercises =
    variants.map(answer => language.Exercise { expected: variants[rng.below(16)], answer })
  expect_plain_answers(
    variants[6..],
    if rng.chance(0.7) { :ignored } else { :significant },
    exercises,
  )
}

// These letters' capitals are odd, or take the slow path.
const cased_keys: List<Text> = [
  "a", "e", "é", "s", "ß", "ø", "œ", "ı", "i", "ё", "σ", "ς", "ա", " ",
]

fn with_some_capitals(edit rng: Rng, word: [Str]) -> Text {
  var text = ""
  for key in word {
    text.add(if rng.below(word.size) == 0 { unicode.upper(key) } else { key })
  }

  text
}

test "variants of a word get the plain answers, whatever their capitals" (seed: u32) {
  var rng = random.new(seed)
  keys = rng.sample(cased_keys.map(key => key[..]), 3)
  size = if rng.chance(0.9) { rng.below(20) } else { rng.between(58, 66) }
  word = List.filled_by(size, _ => keys[rng.below(keys.size)])
  variants = List.filled_by(8, at => mistype_keys(edit rng, word, keys, at % 2))
  texts = variants[3..].map(variant => with_some_capitals(edit rng, variant))
  exercises = variants.map(variant => language.Exercise {
    expected: with_some_capitals(edit rng, word),
    answer: with_some_capitals(edit rng, variant),
  })

  expect_plain_answers(texts, :significant, exercises)
}

test "a lesson in a made-up language gets the plain answers" {
  var rng = random.new(3)
  texts = language.word_list(edit rng, 600)
  words = texts.map(text => text[..])
  expect_plain_answers(
    texts,
    :ignored,
    List.filled_by(300, _ => language.exercise(edit rng, words)),
  )
}

test "whatever is listed or typed gets the plain answers" (
  texts: [Text; 3],
  typed: Text,
  case: Case,
) {
  answers = [typed, texts[1], texts[0] + typed.first_bytes(2)]
  expect_plain_answers(texts, case, answers.map(answer => language.Exercise {
    expected: texts[0],
    answer,
  }))
}
