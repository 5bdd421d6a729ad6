test "feedback names the word that was typed" {
  french = Vocabulary.new(["mère", "père", "ou", "où"])
  expect feedback(french, "mère", "où") == "No, that's où. The answer is mère."
  expect feedback(french, "mère", "pere") == "No, that's père. The answer is mère."
  expect feedback(french, "mère", "mother") == "No, the answer is mère."
}
