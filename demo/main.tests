import unicode

test "feedback names the word that was typed" {
  french = Vocabulary.new(["mère", "père", "ou", "où"])
  expect feedback(french, "mère", "où") == "No, that's où. The answer is mère."
  expect feedback(french, "mère", "pere") == "No, that's père. The answer is mère."
  expect feedback(french, "mère", "mother") == "No, the answer is mère."
}

test "no real word is taken for another, however the lesson writes its answer" {
  words: [Str] = ["cote", "côte", "coté", "côté", "ou", "où"]
  (right, typed) = (each(words), each(words))
  expected = each("{right}", unicode.upper(right), unicode.nfd(right))
  expect feedback(Vocabulary.new(words), expected, typed)
    == if typed == right { "Correct!" } else { "No, that's {typed}. The answer is {expected}." }
}

fn on_fish(answer: Str) -> Text {
  sentence_feedback(Vocabulary.new(["poisson", "poison"]), "Un poisson doré.", answer)
}

test "feedback on a sentence names each word that isn't right" {
  expect on_fish("un poisson doré.") == "Correct!"
  expect on_fish("Un poisson doré") == "Right, but mind the punctuation: Un poisson doré."
  expect on_fish("Un poisson dore.")
    == "Right, but mind the accents: Un poisson doré.\n  dore is spelled doré."
  expect on_fish("Un poissno doré.")
    == "Right, but you have a typo: Un poisson doré.\n  poissno is spelled poisson."
  expect on_fish("Unpoisson doré.")
    == "Right, but you have a typo: Un poisson doré.\n  Unpoisson is two words, Un and poisson."
  expect on_fish("Un poison doré.")
    == "No, the answer is: Un poisson doré.\n  poison should be poisson."
  expect on_fish("Un doré poisson.")
    == "No, the answer is: Un poisson doré.\n  poisson is missing.\n  poisson is extra."
}
