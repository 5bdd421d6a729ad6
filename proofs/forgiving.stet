part of forgiving

spec fn is_word_for(word: Word, case: Case) -> Bool {
  spell(word.text, case) returns _
    and word.reading.size > 0
    and word.reading.is_of(spell(word.text, case))
}

// Each word is one of the texts, and each text that isn't blank is spelled as one of the words is.
spec fn are_the_words_of(kept: [Word], texts: [Text], case: Case) -> Bool {
  (every word in kept { is_word_for(word, case) and texts.has(word.text) })
    and every text in texts {
      spell(text, case) returns _
        and (spell(text, case).letters.is_empty()
          or any word in kept { spell(word.text, case) == spell(text, case) })
    }
}

spec fn are_filed_whole(kept: [Word], whole: WordTable) -> Bool {
  kept.size <= max_words
    and whole.has_ids_under(kept.size)
    and every id, word in kept { whole.has(word.reading.key(), id) }
}

// The words of the first `count` texts are kept and filed, and the table has room for the rest.
spec fn has_gathered(texts: [Str], count: Int, case: Case, kept: [Word], seen: WordTable) -> Bool {
  kept.size <= count <= texts.size
    and are_the_words_of(kept, texts[..count], case)
    and are_filed_whole(kept, seen)
    and seen.has_room(kept.size, min(texts.size, max_words))
}

proof fn words_are_the_given_ones(
  kept: [Word],
  texts: [Text],
  case: Case,
  typed: Reading,
  spelling: Spelling,
) {
  spec letters = spelling.letters

  require are_the_words_of(kept, texts, case) and typed.is_of(spelling)

  claim (any word in kept { word.reading == typed })
    == (not letters.is_empty() and any text in texts { spell(text, case) == spelling })
  claim (any word in kept { word.reading.bare() == typed.bare() })
    == (not letters.is_empty() and any text in texts { spell(text, case).letters == letters })

  prove every word in kept {
    (word.reading == typed) == (spell(word.text, case) == spelling)
  } by {
    equal_as_spellings(word.reading, spell(word.text, case), typed, spelling)
  }
}

proof fn same_letters_are_filed_together(kept: [Word], whole: WordTable, typed: Reading) {
  require are_filed_whole(kept, whole)
  claim every id, word in kept {
    if word.reading.bare() == typed.bare() { whole.has_lettered(typed.key(), id) }
  } by {
    reading.same_letters_hash_alike(word.reading, typed)
  }
}

proof fn close_words_are_the_given_ones(vocabulary: Vocabulary, typed: Reading, limit: Int) {
  spec kept = vocabulary.words

  claim vocabulary.has_word_within(typed.bare(), limit)
    == any id in 0..kept.count() { kept.edits_to(id, typed) <= limit }

  claim every id in 0..kept.count() {
    (kept.edits_to(id, typed) <= 0) == (kept.list.bare(id) == typed.bare())
  } by {
    only_equals_need_no_edits(typed.bare(), kept.list.bare(id))
  }
}

spec fn Spelled.is_read_with(self, case: Case) -> Bool {
  spell(@text, case) returns _
    and spell(@text, :ignored) returns _
    and @spelling == spell(@text, case)
    and @caseless == spell(@text, :ignored)
    and @has_digit == has_digit(@text)
}

spec fn Listed.is_of(self, typed: Spelling, texts: [Text], case: Case) -> Bool {
  is_blank = typed.letters.is_empty()
  @spelling == (not is_blank and any text in texts { spell(text, case) == typed })
    and @letters
      == (not is_blank and any text in texts { spell(text, case).letters == typed.letters })
}

spec fn Rivals.are_of(self, typed: Spelled, vocabulary: Vocabulary, with_neighbor: Bool) -> Bool {
  letters = typed.spelling.letters
  @exact.is_of(typed.spelling, vocabulary.given.texts, vocabulary.case)
    and @caseless.is_of(typed.caseless, vocabulary.given.texts, :ignored)
    and @exact.letters == vocabulary.has_word_within(letters, 0)
    and if with_neighbor { @has_neighbor == vocabulary.has_word_within(letters, 1) }
}

proof fn rivals_decide_the_pair(
  vocabulary: Vocabulary,
  rivals: Rivals,
  wanted: Spelled,
  typed: Spelled,
  count: Edits?,
  is_first: Bool,
  tolerance: Tolerance,
) {
  spec edits = distance(typed.spelling.letters, wanted.spelling.letters)

  require wanted.is_read_with(vocabulary.case) and typed.is_read_with(vocabulary.case)
  require rivals.are_of(typed, vocabulary, count == 2)
  require if tolerance.allows(edits, wanted.spelling.letters.size) {
    count == edits
  } else {
    count is none
  }

  claim if not (is_first and wanted.caseless == typed.caseless) {
    rivals.verdict(wanted, typed, count)
      == vocabulary.judge_pair(wanted.text, typed.text, is_first, tolerance)
  }

  only_equals_need_no_edits(typed.spelling.letters, wanted.spelling.letters)
  prove not vocabulary.has_word_within(typed.spelling.letters, -1)
  prove vocabulary.is_another_word(wanted.text, typed.text)
    == ((rivals.caseless.spelling and typed.caseless != wanted.caseless)
      or (rivals.caseless.letters and typed.caseless.letters != wanted.caseless.letters))
}
