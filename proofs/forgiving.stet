part of forgiving

spec fn is_word_for(word: Word, case: Case) -> Bool {
  spell(word.text, case) returns _
    and word.reading.size > 0
    and word.reading.is_of(spell(word.text, case))
}

// Each word is one of the texts, and each text that isn't blank is spelled as one of the words is.
spec fn are_the_words_of(kept: [Word], texts: [Text], case: Case) -> Bool {
  (every word in kept { is_word_for(word, case) and texts.has(word.text) })
    and every text in texts {
      spell(text, case) returns _
        and (spell(text, case).letters.is_empty()
          or any word in kept { spell(word.text, case) == spell(text, case) })
    }
}

spec fn are_filed_whole(kept: [Word], whole: WordTable) -> Bool {
  kept.size <= max_words
    and whole.has_ids_under(kept.size)
    and every id, word in kept { whole.has(word.reading.key(), id) }
}

// The words of the first `count` texts are kept and filed, and the table has room for the rest.
spec fn has_gathered(texts: [Str], count: Int, case: Case, kept: [Word], seen: WordTable) -> Bool {
  kept.size <= count <= texts.size
    and are_the_words_of(kept, texts[..count], case)
    and are_filed_whole(kept, seen)
    and seen.has_room(kept.size, min(texts.size, max_words))
}

// It takes a Given and not its texts, since a lemma's own texts may be too long to pass to `spell`.
proof fn words_are_the_given_ones(
  kept: [Word],
  given: Given,
  case: Case,
  typed: Reading,
  spelling: Spelling,
) {
  spec texts = given.texts
  spec letters = spelling.letters

  require are_the_words_of(kept, texts, case) and typed.is_of(spelling)

  claim (any word in kept { word.reading == typed })
    == (not letters.is_empty() and any text in texts { spell(text, case) == spelling })
  claim (any word in kept { word.reading.bare() == typed.bare() })
    == (not letters.is_empty() and any text in texts { spell(text, case).letters == letters })

  prove every word in kept {
    (word.reading == typed) == (spell(word.text, case) == spelling)
  } by {
    equal_as_spellings(word.reading, spell(word.text, case), typed, spelling)
  }
}

proof fn same_letters_are_filed_together(kept: [Word], whole: WordTable, typed: Reading) {
  require are_filed_whole(kept, whole)
  claim every id, word in kept {
    if word.reading.bare() == typed.bare() { whole.has_lettered(typed.key(), id) }
  } by {
    reading.same_letters_hash_alike(word.reading, typed)
  }
}

proof fn close_words_are_the_given_ones(vocabulary: Vocabulary, typed: Reading, limit: Int) {
  spec kept = vocabulary.words

  claim vocabulary.has_word_within(typed.bare(), limit)
    == any id in 0..kept.count() { kept.edits_to(id, typed) <= limit }

  claim every id in 0..kept.count() {
    (kept.edits_to(id, typed) <= 0) == (kept.list.bare(id) == typed.bare())
  } by {
    only_equals_need_no_edits(typed.bare(), kept.list.bare(id))
  }
}

spec fn Spelled.is_read_with(self, case: Case) -> Bool {
  spell(@text, case) returns _
    and spell(@text, :ignored) returns _
    and @spelling == spell(@text, case)
    and @caseless == spell(@text, :ignored)
    and @has_digit == has_digit(@text)
}

spec fn Listed.is_of(self, typed: Spelling, texts: [Text], case: Case) -> Bool {
  is_blank = typed.letters.is_empty()
  @spelling == (not is_blank and any text in texts { spell(text, case) == typed })
    and @letters
      == (not is_blank and any text in texts { spell(text, case).letters == typed.letters })
}

spec fn Rivals.are_of(self, typed: Spelled, vocabulary: Vocabulary, with_neighbor: Bool) -> Bool {
  letters = typed.spelling.letters
  @exact.is_of(typed.spelling, vocabulary.given.texts, vocabulary.case)
    and @caseless.is_of(typed.caseless, vocabulary.given.texts, :ignored)
    and @exact.letters == vocabulary.has_word_within(letters, 0)
    and if with_neighbor { @has_neighbor == vocabulary.has_word_within(letters, 1) }
}

spec fn ListedParts.are_of(self, typed: Spelling, cut: Size, vocabulary: Vocabulary) -> Bool {
  typed.cut(cut) returns _
    and @head == vocabulary.if_listed(typed.cut(cut).0)
    and @tail == vocabulary.if_listed(typed.cut(cut).1)
}

spec fn Vocabulary.if_listed(self, part: Spelling) -> Spelling? {
  is_listed = not part.letters.is_empty()
    and any text in @given.texts { spell(text, :ignored) == part }
  if is_listed { part } else { none }
}

proof fn rivals_decide_the_pair(
  vocabulary: Vocabulary,
  rivals: Rivals,
  wanted: Spelled,
  one: Typed,
  typed: Spelled,
  count: Edits?,
  is_first: Bool,
  tolerance: Tolerance,
) {
  spec edits = distance(typed.spelling.letters, wanted.spelling.letters)

  require wanted.is_read_with(vocabulary.case) and typed.is_read_with(vocabulary.case)
  require typed.text == one.word.text and rivals.are_of(typed, vocabulary, count == 2)
  require if tolerance.allows(edits, wanted.spelling.letters.size) {
    count == edits
  } else {
    count is none
  }

  claim if not (is_first and wanted.caseless == typed.caseless) {
    rivals.verdict(wanted, typed, one.is_in_compound, count)
      == vocabulary.judge_pair(wanted.text, one, is_first, tolerance)
  }

  only_equals_need_no_edits(typed.spelling.letters, wanted.spelling.letters)
  prove not vocabulary.has_word_within(typed.spelling.letters, -1)
  prove vocabulary.is_another_word(wanted.text, typed.text)
    == ((rivals.caseless.spelling and typed.caseless != wanted.caseless)
      or (rivals.caseless.letters and typed.caseless.letters != wanted.caseless.letters))
}

// The step joins only what may be joined, and keeps to a way with no fault if there is one.
spec fn Vocabulary.is_good_step(
  self,
  step: Step,
  wanted: [Written],
  typed: [Typed],
  at: Int,
  typed_at: Int,
  tolerance: Tolerance,
) -> Bool {
  if not (0 <= at < wanted.size and 0 <= typed_at < typed.size) { return true }
  answer = typed[typed_at]
  fits = @can_judge(wanted, typed, tolerance) and @fit_from(wanted, typed, at, typed_at, tolerance)
  match step {
    :pair => if fits {
      @judge_pair(wanted[at].text, answer, at == 0, tolerance) is not :different_word
        and @fit_from(wanted, typed, at + 1, typed_at + 1, tolerance)
    }
    :join => at + 1 < wanted.size
      and @is_join(wanted[at].text, wanted[at + 1].text, answer, tolerance)
      and if fits { @fit_from(wanted, typed, at + 2, typed_at + 1, tolerance) }
    :missing | :extra => not fits
  }
}

// The lineup has the typed words from `typed_at` on.
spec fn Vocabulary.is_lined_up(
  self,
  lineup: Lineup,
  wanted: [Written],
  typed: [Typed],
  typed_at: Int,
  tolerance: Tolerance,
) -> Bool {
  lineup.expected_count == wanted.size
    and lineup.first_steps.size == typed.size - typed_at
    and (every at in 0..=wanted.size {
      if @can_judge(wanted, typed, tolerance) {
        lineup.fits_from(at) == @fit_from(wanted, typed, at, typed_at, tolerance)
      }
    })
    and every added, row in lineup.first_steps {
      every at, step in row {
        @is_good_step(step, wanted, typed, at, typed.size - 1 - added, tolerance)
      }
    }
}

proof fn words_in_place_fit(
  vocabulary: Vocabulary,
  wanted: [Written],
  typed: [Typed],
  start: Int,
  tolerance: Tolerance,
) {
  require 0 <= start <= wanted.size and wanted.size == typed.size
  require every at, word in wanted {
    vocabulary.judge_pair(word.text, typed[at], at == 0, tolerance) is not :different_word
  }

  claim every at in start..=wanted.size { vocabulary.fit_from(wanted, typed, at, at, tolerance) }
  decreases wanted.size - start

  if start < wanted.size {
    words_in_place_fit(vocabulary, wanted, typed, start + 1, tolerance)
  }
}

proof fn one_more_word_is_lined_up(
  vocabulary: Vocabulary,
  rest: Lineup,
  lineup: Lineup,
  verdicts: [Verdict],
  joins: [Bool],
  wanted: [Written],
  typed: [Typed],
  typed_at: Size,
  tolerance: Tolerance,
) {
  require typed_at < typed.size and verdicts.size == wanted.size and joins.size == wanted.size
  require vocabulary.is_lined_up(rest, wanted, typed, typed_at + 1, tolerance)
  require lineup.adds_to(rest, verdicts, joins)
  require every at, word in wanted {
    if vocabulary.judge_pair(word.text, typed[typed_at], at == 0, tolerance) returns one {
      verdicts[at] == one
    }
  }

  require every at, word in wanted {
    joins[at]
      == (at + 1 < wanted.size
        and vocabulary.is_join(word.text, wanted[at + 1].text, typed[typed_at], tolerance))
  }

  claim vocabulary.is_lined_up(lineup, wanted, typed, typed_at, tolerance)

  // A caller's release has no saved proofs, so this keeps the search short.
  prove if vocabulary.can_judge(wanted, typed, tolerance) {
    every at in 0..wanted.size {
      vocabulary.fit_from(wanted, typed, at, typed_at, tolerance)
        == ((verdicts[at] is not :different_word and rest.fits_from(at + 1))
          or (joins[at] and rest.fits_from(at + 2)))
    }
  }

  prove every at, step in lineup.first_steps[rest.first_steps.size] {
    (if vocabulary.can_judge(wanted, typed, tolerance) {
      lineup.fits_from(at) == vocabulary.fit_from(wanted, typed, at, typed_at, tolerance)
    }) and vocabulary.is_good_step(step, wanted, typed, at, typed_at, tolerance)
  }
}
