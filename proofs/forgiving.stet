part of forgiving

spec fn is_word_for(word: Word, case: Case) -> Bool {
  spell(word.text, case) returns _
    and word.reading.size > 0
    and word.reading.is_of(spell(word.text, case))
}

// Each word is one of the texts, and each text that isn't blank is spelled as one of the words is.
spec fn are_the_words_of(kept: [Word], texts: [Text], case: Case) -> Bool {
  (every word in kept { is_word_for(word, case) and texts.has(word.text) })
    and every text in texts {
      spell(text, case) returns _
        and (spell(text, case).letters.is_empty()
          or any word in kept { spell(word.text, case) == spell(text, case) })
    }
}

spec fn are_filed_whole(kept: [Word], whole: WordTable) -> Bool {
  kept.size <= max_words
    and whole.has_ids_under(kept.size)
    and every id, word in kept { whole.has(word.reading.key(), id) }
}

// The words of the first `count` texts are kept and filed, and the table has room for the rest.
spec fn has_gathered(texts: [Str], count: Int, case: Case, kept: [Word], seen: WordTable) -> Bool {
  kept.size <= count <= texts.size
    and are_the_words_of(kept, texts[..count], case)
    and are_filed_whole(kept, seen)
    and seen.has_room(kept.size, min(texts.size, max_words))
}

// It takes a Given and not its texts, since a lemma's own texts may be too long to pass to `spell`.
proof fn words_are_the_given_ones(
  kept: [Word],
  given: Given,
  case: Case,
  typed: Reading,
  spelling: Spelling,
) {
  require are_the_words_of(kept, given.texts, case) and typed.is_of(spelling)

  claim (any word in kept { word.reading == typed }) == given.lists(spelling, case)
  claim (any word in kept { word.reading.bare() == typed.bare() })
    == given.lists_letters(spelling.letters, case)

  prove every word in kept {
    (word.reading == typed) == (spell(word.text, case) == spelling)
  } by {
    equal_as_spellings(word.reading, spell(word.text, case), typed, spelling)
  }
}

proof fn same_letters_are_filed_together(kept: [Word], whole: WordTable, typed: Reading) {
  require are_filed_whole(kept, whole)
  claim every id, word in kept {
    if word.reading.bare() == typed.bare() { whole.has_lettered(typed.key(), id) }
  } by {
    reading.same_letters_hash_alike(word.reading, typed)
  }
}

proof fn close_words_are_the_given_ones(vocabulary: Vocabulary, typed: Reading, limit: Int) {
  spec kept = vocabulary.words

  claim vocabulary.has_word_within(typed.bare(), limit)
    == any id in 0..kept.count() { kept.edits_to(id, typed) <= limit }

  claim every id in 0..kept.count() {
    (kept.edits_to(id, typed) <= 0) == (kept.list.bare(id) == typed.bare())
  } by {
    only_equals_need_no_edits(typed.bare(), kept.list.bare(id))
  }
}

spec fn Spelled.is_read_with(self, case: Case) -> Bool {
  spell(@written.text, case) returns _
    and spell(@written.text, :ignored) returns _
    and @spelling == spell(@written.text, case)
    and @caseless == spell(@written.text, :ignored)
    and @has_digit == has_digit(@written.text)
}

spec fn Listed.is_of(self, typed: Spelling, given: Given, case: Case) -> Bool {
  @spelling == given.lists(typed, case) and @letters == given.lists_letters(typed.letters, case)
}

spec fn Rivals.are_of(self, typed: Spelled, vocabulary: Vocabulary, with_neighbor: Bool) -> Bool {
  letters = typed.spelling.letters
  @exact.is_of(typed.spelling, vocabulary.given, vocabulary.case)
    and @caseless.is_of(typed.caseless, vocabulary.given, :ignored)
    and @exact.letters == vocabulary.has_word_within(letters, 0)
    and if with_neighbor { @has_neighbor == vocabulary.has_word_within(letters, 1) }
}

spec fn ListedParts.are_of(self, typed: Spelling, cut: Size, given: Given) -> Bool {
  typed.cut(cut) returns _
    and @head == given.if_listed(typed.cut(cut).0)
    and @tail == given.if_listed(typed.cut(cut).1)
}

spec fn Given.if_listed(self, part: Spelling) -> Spelling? {
  if @lists(part, :ignored) { part } else { none }
}

proof fn rivals_decide_the_pair(
  vocabulary: Vocabulary,
  attempt: Attempt,
  rivals: Rivals,
  wanted: Spelled,
  typed: Spelled,
  count: Edits?,
) {
  spec edits = distance(typed.spelling.letters, wanted.spelling.letters)

  require wanted.is_read_with(vocabulary.case) and typed.is_read_with(vocabulary.case)
  require rivals.are_of(typed, vocabulary, count == 2)
  require if attempt.tolerance.allows(edits, wanted.spelling.letters.size) {
    count == edits
  } else {
    count is none
  }

  claim if not (attempt.is_first(wanted.written) and wanted.caseless == typed.caseless) {
    rivals.verdict(wanted, typed, attempt.is_in_listed_compound(typed.written), count)
      == vocabulary.judge_pair(attempt, wanted.written, typed.written)
  }

  only_equals_need_no_edits(typed.spelling.letters, wanted.spelling.letters)
  prove not vocabulary.has_word_within(typed.spelling.letters, -1)
  prove vocabulary.is_another_word(wanted.written.text, typed.written.text)
    == ((rivals.caseless.spelling and typed.caseless != wanted.caseless)
      or (rivals.caseless.letters and typed.caseless.letters != wanted.caseless.letters))
}

// The step joins only what may be joined, and keeps to a way with no fault if there is one.
spec fn Vocabulary.is_good_step(
  self,
  attempt: Attempt,
  step: Step,
  at: Int,
  typed_at: Int,
) -> Bool {
  (wanted, typed) = (attempt.wanted, attempt.typed)
  if not (0 <= at < wanted.size and 0 <= typed_at < typed.size) { return true }
  fits = @can_judge(attempt) and @fit_from(attempt, at, typed_at)
  match step {
    :pair => if fits {
      @judge_pair(attempt, wanted[at], typed[typed_at]) is not :different_word
        and @fit_from(attempt, at + 1, typed_at + 1)
    }
    :join => at + 1 < wanted.size
      and @is_join(attempt, wanted[at], wanted[at + 1], typed[typed_at])
      and if fits { @fit_from(attempt, at + 2, typed_at + 1) }
    :missing | :extra => not fits
  }
}

// The lineup has the typed words from `typed_at` on.
spec fn Vocabulary.is_lined_up(self, attempt: Attempt, lineup: Lineup, typed_at: Int) -> Bool {
  lineup.expected_count == attempt.wanted.size
    and lineup.first_steps.size == attempt.typed.size - typed_at
    and (every at in 0..=attempt.wanted.size {
      if @can_judge(attempt) { lineup.fits_from(at) == @fit_from(attempt, at, typed_at) }
    })
    and every added, row in lineup.first_steps {
      every at, step in row {
        @is_good_step(attempt, step, at, attempt.typed.size - 1 - added)
      }
    }
}

proof fn words_in_place_fit(vocabulary: Vocabulary, attempt: Attempt, start: Int) {
  spec count = attempt.wanted.size

  require 0 <= start <= count and attempt.typed.size == count
  require every at, word in attempt.wanted {
    vocabulary.judge_pair(attempt, word, attempt.typed[at]) is not :different_word
  }

  claim every at in start..=count { vocabulary.fit_from(attempt, at, at) }

  decreases count - start

  if start < count { words_in_place_fit(vocabulary, attempt, start + 1) }
}

proof fn one_more_word_is_lined_up(
  vocabulary: Vocabulary,
  attempt: Attempt,
  rest: Lineup,
  lineup: Lineup,
  verdicts: [Verdict],
  joins: [Bool],
  typed_at: Size,
) {
  spec wanted = attempt.wanted
  spec typed = attempt.typed

  require typed_at < typed.size and verdicts.size == wanted.size and joins.size == wanted.size
  require vocabulary.is_lined_up(attempt, rest, typed_at + 1)
  require lineup.adds_to(rest, verdicts, joins)
  require every at, word in wanted {
    if vocabulary.judge_pair(attempt, word, typed[typed_at]) returns alone { verdicts[at] == alone }
  }

  require every at, word in wanted {
    joins[at]
      == (at + 1 < wanted.size
        and vocabulary.is_join(attempt, word, wanted[at + 1], typed[typed_at]))
  }

  claim vocabulary.is_lined_up(attempt, lineup, typed_at)

  // A caller's release has no saved proofs, so this keeps the search short.
  prove if vocabulary.can_judge(attempt) {
    every at in 0..wanted.size {
      vocabulary.fit_from(attempt, at, typed_at)
        == ((verdicts[at] is not :different_word and rest.fits_from(at + 1))
          or (joins[at] and rest.fits_from(at + 2)))
    }
  }

  prove every at, step in lineup.first_steps[rest.first_steps.size] {
    (if vocabulary.can_judge(attempt) {
      lineup.fits_from(at) == vocabulary.fit_from(attempt, at, typed_at)
    }) and vocabulary.is_good_step(attempt, step, at, typed_at)
  }
}
