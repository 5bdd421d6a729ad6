// Knows a word whatever capitals it's typed with, in a vocabulary where capitals count.

part of forgiving

// The words as they're read with case ignored. They're only looked up whole, so they have no forms.
type Caseless { list: WordList, whole: WordTable }

spec fn Caseless.is_of(self, texts: [Text]) -> Bool {
  are_the_words_of(@list.words, texts, :ignored) and are_filed_whole(@list.words, @whole)
}

fn Caseless.new(texts: [Str]) -> Caseless fails TooLarge {
  claim if succeeds { result.is_of(texts) }
  claim if texts.size <= max_words { succeeds }

  var whole = WordTable.new(min(texts.size, max_words))
  list = distinct_words(texts, :ignored, edit whole)
  Caseless { list, whole }
}

// Gives `judge`'s verdict, unless that would excuse what is another word, capitals aside.
simd fn Vocabulary.judge_both_ways(
  self,
  caseless: Caseless,
  expected: Str,
  answer: Str,
  tolerance: Tolerance,
) -> Verdict {
  spec answered = spell(answer, :ignored)
  spec judged = @judge(expected, answer, tolerance)
  spec is_overruled = judged is :accent_slip | :typo and @is_another_word(expected, answer)

  proved require caseless.is_of(@given.texts)
  claim result == if is_overruled { :different_word } else { judged }

  typed = Reading.new(answer, :ignored)
  key = typed.key()
  caseless.whole.prefetch(key)  // Judging the answer hides this miss.

  verdict = @judge(expected, answer, tolerance)
  if verdict is :correct | :different_word { return verdict }

  proof words_are_the_given_ones(caseless.list.words, @given, :ignored, typed, answered)

  // Few typos have a word's letters, so this usually saves reading the expected word again.
  if verdict is :typo and not has_letters(caseless.list, caseless.whole, typed, key) {
    return :typo
  }

  wanted = Reading.new(expected, :ignored)
  proof equal_as_spellings(typed, answered, wanted, spell(expected, :ignored))
  proof only_equals_need_no_edits(typed.bare(), wanted.bare())
  is_another = if typed.edits_to(wanted, 0) is none {
    has_letters(caseless.list, caseless.whole, typed, key)
  } else {
    typed != wanted and has_spelling(caseless.list, caseless.whole, :ignored, typed, key)
  }

  if is_another { :different_word } else { verdict }
}
