// Marks each word of a sentence.

part of forgiving

spec fn expected_words(marks: [Mark]) -> [Written] {
  marks.flat_map(mark => match mark {
    :pair(word, _, _) | :missing(word) => [word]
    :join(first, second, _) => [first, second]
    :extra(_) => []
  })
}

spec fn typed_words(marks: [Mark]) -> [Written] {
  marks.filter_map(mark => match mark {
    :pair(_, word, _) | :join(_, _, word) | :extra(word) => word
    :missing(_) => none
  })
}

spec fn Mark.is_fault(self) -> Bool {
  self is not :pair(_, _, :correct | :accent_slip | :typo) | :join(_, _, _)
}

// A word of an answer, and whether it's part of a compound that's in the vocabulary.
data Typed { word: Written, is_in_compound: Bool }

// One of the compounds is listed, and has a word that starts here.
spec fn Vocabulary.is_in_listed(self, compounds: [splitting.Compound], start: Int) -> Bool {
  any compound in compounds {
    @is_word_in_any_case(compound.text) and any word in compound.words { word.start == start }
  }
}

fn Vocabulary.typed_words_of(self, answer: Str) -> List<Typed> {
  from answer

  claim result.map(one => one.word) == words_of(answer)
  claim every one in result {
    one.is_in_compound == @is_in_listed(compounds_of(answer), one.word.start)
  }

  compounds = compounds_of(answer)
  var starts = Set<Size>()
  for done, compound in compounds {
    invariant every start: Size { starts.has(start) == @is_in_listed(compounds[..done], start) }

    if @listed_in_any_case(spell(compound.text, :ignored)).spelling {
      starts.extend(compound.words.map(word => word.start))
    }
  }

  words_of(answer).map(word => Typed { word, is_in_compound: starts.has(word.start) })
}

// Capitals aside, the answer's part for `first`, or the rest, spells a word and not its expected
// one.
spec fn Vocabulary.hides_another_word(self, first: Str, second: Str, answer: Str) -> Bool {
  (head, tail) = spell(answer, :ignored).cut(spell(first, :ignored).letters.size)
  @is_another_spelling(head, first) or @is_another_spelling(tail, second)
}

spec fn Vocabulary.is_another_spelling(self, part: Spelling, expected: Str) -> Bool {
  part != spell(expected, :ignored)
    and not part.letters.is_empty()
    and any text in @given.texts { spell(text, :ignored) == part }
}

// The answer runs the two words together, and may be forgiven for it.
spec fn Vocabulary.is_join(
  self,
  first: Str,
  second: Str,
  typed: Typed,
  tolerance: Tolerance,
) -> Bool {
  answer = typed.word.text
  spell(answer, @case).letters == spell(first, @case).letters + spell(second, @case).letters
    and not (has_digit(first) or has_digit(second))
    and tolerance.max_edits > 0
    and not typed.is_in_compound
    and not @is_word(spell(answer, @case))
    and not @is_word_but_for_accents(answer)
    and not @hides_another_word(first, second, answer)
}

// `judge_pair` never panics and always ends, so this only supposes that memory doesn't run out.
spec fn Vocabulary.can_judge(
  self,
  wanted: [Written],
  typed: [Typed],
  tolerance: Tolerance,
) -> Bool {
  every word in typed {
    every at, right in wanted { @judge_pair(right.text, word, at == 0, tolerance) returns _ }
  }
}

// From `at` and `typed_at` to the end of both texts, each typed word is right or forgiven for the
// next expected word, or joins the next two.
spec fn Vocabulary.fit_from(
  self,
  wanted: [Written],
  typed: [Typed],
  at: Int,
  typed_at: Int,
  tolerance: Tolerance,
) -> Bool {
  decreases typed.size - typed_at

  if not (0 <= at < wanted.size and 0 <= typed_at < typed.size) {
    return at == wanted.size and typed_at == typed.size
  }

  answer = typed[typed_at]
  (@judge_pair(wanted[at].text, answer, at == 0, tolerance) is not :different_word
      and @fit_from(wanted, typed, at + 1, typed_at + 1, tolerance))
    or (at + 1 < wanted.size
      and @is_join(wanted[at].text, wanted[at + 1].text, answer, tolerance)
      and @fit_from(wanted, typed, at + 2, typed_at + 1, tolerance))
}

fn Vocabulary.mark(self, wanted: [Written], typed: [Typed], tolerance: Tolerance) -> List<Mark> {
  from wanted, typed

  proved require every at in 1..wanted.size { wanted[at] != wanted[0] }
  claim expected_words(result) == wanted and typed_words(result) == typed.map(one => one.word)
  claim every mark in result {
    if mark is :pair(right, word, verdict) {
      any one in typed {
        one.word == word
          and verdict == @judge_pair(right.text, one, right == wanted.first(), tolerance)
      }
    }
  }

  claim every mark in result {
    if mark is :join(first, second, word) {
      any one in typed {
        one.word == word and @is_join(first.text, second.text, one, tolerance)
      }
    }
  }

  claim if not result.any(mark => mark.is_fault()) {
    typed.size + result.count(mark => mark is :join(_, _, _)) == wanted.size
  }

  claim if @can_judge(wanted, typed, tolerance) {
    (not result.any(mark => mark.is_fault())) == @fit_from(wanted, typed, 0, 0, tolerance)
  }

  steps = @best_steps(wanted, typed, tolerance)
  var marks = List<Mark>(), wanted_at: Size = 0, typed_at: Size = 0
  for done, step in steps {
    invariant lining_up.cover(steps[done..], wanted.size - wanted_at, typed.size - typed_at)
    invariant lining_up.cover(steps[..done], wanted_at, typed_at)
    invariant wanted_at <= wanted.size and typed_at <= typed.size
    invariant expected_words(marks) == wanted[..wanted_at]
    invariant typed_words(marks) == typed[..typed_at].map(one => one.word)
    invariant every mark in marks {
      if mark is :pair(right, word, verdict) {
        any one in typed {
          one.word == word
            and verdict == @judge_pair(right.text, one, right == wanted.first(), tolerance)
        }
      }
    }

    invariant every mark in marks {
      if mark is :join(first, second, word) {
        any one in typed {
          one.word == word and @is_join(first.text, second.text, one, tolerance)
        }
      }
    }

    invariant marks.any(mark => mark.is_fault())
      or typed_at + marks.count(mark => mark is :join(_, _, _)) == wanted_at
    invariant if @can_judge(wanted, typed, tolerance) {
      @fit_from(wanted, typed, 0, 0, tolerance)
        == (@fit_from(wanted, typed, wanted_at, typed_at, tolerance)
          and not marks.any(mark => mark.is_fault()))
    }

    marks.push(match step {
      :pair => {
        verdict = @judge_pair(wanted[wanted_at].text, typed[typed_at], wanted_at == 0, tolerance)
        :pair(wanted[wanted_at], typed[typed_at].word, verdict)
      }
      :join => :join(wanted[wanted_at], wanted[wanted_at + 1], typed[typed_at].word)
      :missing => :missing(wanted[wanted_at])
      :extra => :extra(typed[typed_at].word)
    })

    wanted_at += step.expected_count
    typed_at += step.typed_count
  }

  marks
}

fn Vocabulary.best_steps(
  self,
  wanted: [Written],
  typed: [Typed],
  tolerance: Tolerance,
) -> List<Step> {
  claim lining_up.cover(result, wanted.size, typed.size)
  claim every done, step in result {
    @is_good_step(
      step,
      wanted,
      typed,
      lining_up.expected_in(result[..done]),
      lining_up.typed_in(result[..done]),
      tolerance,
    )
  }

  // With as many words, only one way can have no fault, so that needs no search, however long.
  if @fit_in_place(wanted, typed, tolerance) {
    proof words_in_place_fit(self, wanted, typed, 0, tolerance)
    return List.filled(wanted.size, Step.pair)
  }

  spelled = wanted.map(word => Spelled.new(word.text, @case))
  var lineup = Lineup.new(wanted.size)
  for typed_at, one in reverse typed {
    invariant @is_lined_up(lineup, wanted, typed, typed_at, tolerance)

    answer = Spelled.new(one.word.text, @case)
    verdicts = @judge_each(spelled, one, answer, tolerance)
    joins = @find_joins(spelled, one, answer, tolerance)
    spec rest = lineup
    lineup.add_in_front(verdicts, joins)
    proof one_more_word_is_lined_up(
      self, rest, lineup, verdicts, joins, wanted, typed, typed_at, tolerance,
    )
  }

  lineup.best()
}

// Returns true if each word is right or forgiven in its place.
fn Vocabulary.fit_in_place(self, wanted: [Written], typed: [Typed], tolerance: Tolerance) -> Bool {
  claim result
    == (wanted.size == typed.size and every at, word in wanted {
      @judge_pair(word.text, typed[at], at == 0, tolerance) is not :different_word
    })

  if wanted.size != typed.size { return false }
  for at, word in wanted {
    if @judge_pair(word.text, typed[at], at == 0, tolerance) is :different_word { return false }
  }

  true
}

// Gives `check`'s verdict, but for the first word's capital, a typo in a number and a slip in a
// listed compound.
fn Vocabulary.judge_pair(
  self,
  expected: Str,
  typed: Typed,
  is_first: Bool,
  tolerance: Tolerance,
) -> Verdict {
  spec checked = @check(expected, typed.word.text, tolerance)
  spec may_owe_capital = is_first and @case is :significant and not @has(expected)
  spec is_same_word = spell(typed.word.text, :ignored) == spell(expected, :ignored)

  claim (result is :correct) == (checked is :correct)
  claim if has_digit(expected) { result is not :typo }
  claim if tolerance.max_edits == 0 { result is not :typo }
  claim if result is :accent_slip | :typo {
    not @is_another_word(expected, typed.word.text)
      and (may_owe_capital or not @has(typed.word.text))
      and (is_same_word or not typed.is_in_compound)
  }

  claim if not (may_owe_capital and is_same_word) {
    is_overruled = (checked is :typo and has_digit(expected))
      or (checked is not :correct and typed.is_in_compound and not is_same_word)
    result == if is_overruled { :different_word } else { checked }
  }

  claim never panics
  claim terminates

  answer = typed.word.text
  var verdict = @check(expected, answer, tolerance)
  if verdict is :accent_slip | :typo and typed.is_in_compound {
    if spell(answer, :ignored) != spell(expected, :ignored) { return :different_word }
  }

  if is_first and tolerance.max_edits > 0 and @lacks_opening_capital(expected, answer) {
    verdict = :typo
  }

  if verdict is :typo and has_digit(expected) { :different_word } else { verdict }
}

// A word that's listed with its capital has that wherever it stands, and doesn't owe it to its
// place.
fn Vocabulary.lacks_opening_capital(self, expected: Str, answer: Str) -> Bool {
  if @case is :ignored or spell(answer, :ignored) != spell(expected, :ignored) { return false }
  typed = spell(answer, :significant)
  typed != spell(expected, :significant)
    and typed == spell(with_small_first_letter(expected), :significant)
    and not @has(expected)
}

// The word is decomposed first, so that İ keeps its dot as `spell` has it.
fn with_small_first_letter(word: Str) -> Text {
  var chars = unicode.nfd(word).char_list()
  if edit chars.first_where(c => not unicode.is_default_ignorable(c)) is some(first) {
    first = unicode.lower_char(first)
  }

  Text.from_chars(chars)
}

fn has_digit(word: Str) -> Bool { word.chars.any(unicode.is_digit) }

// The verdict for an answer that has words, and isn't the expected sentence.
fn worst_of(marks: [Mark]) -> SentenceVerdict {
  if marks.any(mark => mark is :pair(_, _, :different_word) | :missing(_) | :extra(_)) {
    return :wrong
  }

  if marks.any(mark => mark is :pair(_, _, :typo) | :join(_, _, _)) { return :typo }
  if marks.any(mark => mark is :pair(_, _, :accent_slip)) { return :accent_slip }
  :punctuation_slip
}
