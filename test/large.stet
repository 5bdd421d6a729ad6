// Tries a vocabulary of a whole language's size, where ids are wide and fingerprints are short.

import forgiving { Vocabulary }
import random
import /bench/sample

fn main() {
  var rng = random.new(7)
  text = sample.words(edit rng, 200_000).join("\n")
  words = text.lines()
  real_words = Set.of(words.map(word => "{word}"))
  vocabulary = Vocabulary.new(words)
  if vocabulary.word_count() != real_words.size { panic("a word was lost or kept twice") }

  for word in words {
    if not vocabulary.has(word) { panic("a word is missing") }
    typed = sample.mistype(edit rng, word, 1)
    if not vocabulary.near(typed, 1).any(found => found.word == word) {
      panic("a word one edit away wasn't found")
    }

    is_other_word = typed != word and real_words.has(typed)
    if is_other_word and vocabulary.check(word, typed) is not :different_word {
      panic("a real word was excused")
    }
  }

  for word in rng.sample(words, 20_000) {
    typed = sample.mistype(edit rng, word, 1)
    if not vocabulary.near("x{typed}", 2).any(found => found.word == word) {
      panic("a word two edits away wasn't found")
    }
  }
}
