// Marks a few answers from a French lesson.

import forgiving { Mark, Vocabulary }

fn feedback(french: Vocabulary, expected: Str, answer: Str) -> Text {
  match french.check(expected, answer) {
    :correct => "Correct!"
    :accent_slip => "Right, but mind the accents: {expected}."
    :typo => "Right, but you have a typo: {expected}."
    :different_word => match word_typed(french, answer) {
      some(other) => "No, that's {other}. The answer is {expected}."
      none => "No, the answer is {expected}."
    }
  }
}

// The word that the answer spells, or else one that it would with other accents.
fn word_typed(french: Vocabulary, answer: Str) -> Text? {
  alike = french.near(answer, 0)
  exact = alike.first_where(found => french.check(found.word, answer) is :correct)
  (exact else alike.first())?.word
}

fn sentence_feedback(french: Vocabulary, expected: Str, answer: Str) -> Text {
  marking = french.check_sentence(expected, answer)
  summary = match marking.verdict {
    :correct => return "Correct!"
    :punctuation_slip => "Right, but mind the punctuation: {expected}"
    :accent_slip => "Right, but mind the accents: {expected}"
    :typo => "Right, but you have a typo: {expected}"
    :wrong => "No, the answer is: {expected}"
  }

  summary + marking.marks.filter_map(mark => remark(mark)).map(line => "\n  {line}").join("")
}

fn remark(mark: Mark) -> Text? {
  match mark {
    :pair(_, _, :correct) => none
    :pair(wanted, typed, :accent_slip | :typo) => "{typed.text} is spelled {wanted.text}."
    :pair(wanted, typed, :different_word) => "{typed.text} should be {wanted.text}."
    :join(first, second, typed) => "{typed.text} is two words, {first.text} and {second.text}."
    :missing(wanted) => "{wanted.text} is missing."
    :extra(typed) => "{typed.text} is extra."
  }
}

fn main() {
  french = Vocabulary.new(["poisson", "poison", "élève", "mère", "père", "ou", "où"])
  lesson = [
    ("poisson", "Poisson"),
    ("poisson", "poissno"),
    ("poisson", "poison"),
    ("élève", "eleve"),
    ("où", "ou"),
    ("mère", "pere"),
    ("mère", "mother"),
  ]

  for (expected, answer) in lesson {
    Console.print("{answer}: {feedback(french, expected, answer)}")
  }

  sentences = [
    ("Le chat mange le poisson.", "Le caht mnage le poissno."),
    ("Le chat mange le poisson.", "Le chat mange le poison."),
    ("L'élève boit l'eau.", "l’eleve boit l eau"),
    ("L'élève boit l'eau.", "L'élève boit l'eau !"),
    ("Il mange.", "ilmange"),
    ("Le chat noir dort.", "Le noir chat dort."),
  ]

  for (expected, answer) in sentences {
    Console.print("\n{answer}\n{sentence_feedback(french, expected, answer)}")
  }
}
