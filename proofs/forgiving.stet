part of forgiving

spec fn is_word_for(word: Word, case: Case) -> Bool {
  spell(word.text, case) returns _
    and word.reading.size > 0
    and word.reading.is_of(spell(word.text, case))
}

// Each word is one of the texts, and each text that isn't blank is spelled as one of the words is.
spec fn are_the_words_of(kept: [Word], texts: [Text], case: Case) -> Bool {
  (every word in kept { is_word_for(word, case) and texts.has(word.text) })
    and every text in texts {
      spell(text, case) returns _
        and (spell(text, case).letters.is_empty()
          or any word in kept { spell(word.text, case) == spell(text, case) })
    }
}

spec fn are_filed_whole(kept: [Word], whole: WordTable) -> Bool {
  kept.size <= max_words
    and whole.has_ids_under(kept.size)
    and every id, word in kept { whole.has(word.reading.key(), id) }
}

// The words of the first `count` texts are kept and filed, and the table has room for the rest.
spec fn has_gathered(texts: [Str], count: Int, case: Case, kept: [Word], seen: WordTable) -> Bool {
  kept.size <= count <= texts.size
    and are_the_words_of(kept, texts[..count], case)
    and are_filed_whole(kept, seen)
    and seen.has_room(kept.size, min(texts.size, max_words))
}

proof fn words_are_the_given_ones(
  kept: [Word],
  texts: [Text],
  case: Case,
  typed: Reading,
  spelling: Spelling,
) {
  spec letters = spelling.letters

  require are_the_words_of(kept, texts, case) and typed.is_of(spelling)

  claim (any word in kept { word.reading == typed })
    == (not letters.is_empty() and any text in texts { spell(text, case) == spelling })
  claim (any word in kept { word.reading.bare() == typed.bare() })
    == (not letters.is_empty() and any text in texts { spell(text, case).letters == letters })

  prove every word in kept {
    (word.reading == typed) == (spell(word.text, case) == spelling)
  } by {
    equal_as_spellings(word.reading, spell(word.text, case), typed, spelling)
  }
}

proof fn same_letters_are_filed_together(kept: [Word], whole: WordTable, typed: Reading) {
  require are_filed_whole(kept, whole)
  claim every id, word in kept {
    if word.reading.bare() == typed.bare() { whole.has_lettered(typed.key(), id) }
  } by {
    reading.same_letters_hash_alike(word.reading, typed)
  }
}

proof fn close_words_are_the_given_ones(vocabulary: Vocabulary, typed: Reading, limit: Int) {
  spec kept = vocabulary.words

  claim vocabulary.has_word_within(typed.bare(), limit)
    == any id in 0..kept.count() { kept.edits_to(id, typed) <= limit }

  claim every id in 0..kept.count() {
    (kept.edits_to(id, typed) <= 0) == (kept.list.bare(id) == typed.bare())
  } by {
    only_equals_need_no_edits(typed.bare(), kept.list.bare(id))
  }
}
