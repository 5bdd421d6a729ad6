import unicode

test "feedback names the word that was typed" {
  french = Vocabulary.new(["mère", "père", "ou", "où"])
  expect feedback(french, "mère", "où") == "No, that's où. The answer is mère."
  expect feedback(french, "mère", "pere") == "No, that's père. The answer is mère."
  expect feedback(french, "mère", "mother") == "No, the answer is mère."
}

test "no real word is taken for another, however the lesson writes its answer" {
  words: [Str] = ["cote", "côte", "coté", "côté", "ou", "où"]
  (right, typed) = (each(words), each(words))
  expected = each("{right}", unicode.upper(right), unicode.nfd(right))
  expect feedback(Vocabulary.new(words), expected, typed)
    == if typed == right { "Correct!" } else { "No, that's {typed}. The answer is {expected}." }
}
