// Marks a few answers from a French lesson.

import forgiving { Vocabulary }

fn feedback(french: Vocabulary, expected: Str, answer: Str) -> Text {
  match french.check(expected, answer) {
    :correct => "Correct!"
    :accent_slip => "Right, but mind the accents: {expected}."
    :typo => "Right, but you have a typo: {expected}."
    :different_word => match word_typed(french, answer) {
      some(other) => "No, that's {other}. The answer is {expected}."
      none => "No, the answer is {expected}."
    }
  }
}

// The word that the answer spells, or else one that it would with other accents.
fn word_typed(french: Vocabulary, answer: Str) -> Text? {
  alike = french.near(answer, 0)
  exact = alike.first_where(found => french.check(found.word, answer) is :correct)
  (exact else alike.first())?.word
}

fn main() {
  french = Vocabulary.new(["poisson", "poison", "élève", "mère", "père", "ou", "où"])
  lesson = [
    ("poisson", "Poisson"),
    ("poisson", "poissno"),
    ("poisson", "poison"),
    ("élève", "eleve"),
    ("où", "ou"),
    ("mère", "pere"),
    ("mère", "mother"),
  ]

  for (expected, answer) in lesson {
    Console.print("{answer}: {feedback(french, expected, answer)}")
  }
}
