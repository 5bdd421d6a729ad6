// Answers that a lesson might not want, but that follow from the rules. README.md lists them.

import forgiving { Vocabulary, Written }

test "Turkish I and İ don't pair with ı and i" {
  turkish = Vocabulary.new(["iyi", "ışık", "günler"])
  marking = turkish.check_sentence("İyi günler", "iyi günler")
  expect marking.verdict == :wrong
  expect marking.marks is [:pair(_, _, :different_word), :pair(_, _, :correct)]
  expect turkish.check("Işık", "işık") == :correct
  expect turkish.check("Işık", "ışık") == :different_word
}

test "a wrong word can be forgiven inside a Japanese clause" {
  marking = Vocabulary.new(["猫", "犬"]).check_sentence("私は猫が好きです。", "私は犬が好きです。")
  expect marking.verdict == :typo and marking.marks is [:pair(_, _, :typo)]
}

test "only check_sentence refuses a wrong word in a phrase, or a wrong number" {
  vocabulary = Vocabulary.new(["der", "die", "Hund", "parle", "parles"])
  (expected, answer) = each(("der Hund", "die Hund"), ("1984", "1985"), ("parles", "parle."))
  expect vocabulary.check(expected, answer) == :typo
  expect vocabulary.check_sentence(expected, answer).verdict == :wrong
}

test "some signs in numbers and sums count as punctuation" {
  (expected, answer) = each((".5 mg", "5 mg"), ("3 * 4", "3 / 4"))
  expect Vocabulary.new([]).check_sentence(expected, answer).verdict == :punctuation_slip
}

test "a symbol isn't punctuation, so its space matters" {
  marking = Vocabulary.new([]).check_sentence("5 €", "5€")
  expect marking.verdict == :wrong
  expect marking.marks == [
    :pair(Written { text: "5", start: 0 }, Written { text: "5€", start: 0 }, :different_word),
    :missing(Written { text: "€", start: 2 }),
  ]
}

test "the usual spelling, if it's listed, is refused for a word with a stress mark" {
  expect Vocabulary.new([]).check("молоко\u{301}", "молоко") == :accent_slip
  expect Vocabulary.new(["молоко"]).check("молоко\u{301}", "молоко") == :different_word
}

test "Greek's two small sigmas are one letter when case is ignored" {
  expect Vocabulary.new([]).check("λόγος", "λόγοσ") == :correct
  expect Vocabulary.new([], :significant).check("λόγος", "λόγοσ") == :typo
}

test "an invisible joiner never tells two words apart" {
  (names, letter) = ("نامهای", "نامه\u{200c}ای")
  expect Vocabulary.new([names, letter]).check(letter, names) == :correct
}
