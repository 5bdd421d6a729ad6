// Lines up an answer's words with the expected ones, and gives each a mark.

part of forgiving

spec fn expected_words(marks: [Mark]) -> [Written] {
  marks.flat_map(mark => match mark {
    :pair(word, _, _) | :missing(word) => [word]
    :join(first, second, _) => [first, second]
    :extra(_) => []
  })
}

spec fn typed_words(marks: [Mark]) -> [Written] {
  marks.filter_map(mark => match mark {
    :pair(_, word, _) | :join(_, _, word) | :extra(word) => word
    :missing(_) => none
  })
}

spec fn Mark.is_fault(self) -> Bool {
  self is not :pair(_, _, :correct | :accent_slip | :typo) | :join(_, _, _)
}

// `judge_pair` never panics and always ends, so this only supposes that memory doesn't run out.
spec fn Vocabulary.can_judge(self, attempt: Attempt) -> Bool {
  every word in attempt.typed {
    every right in attempt.wanted { @judge_pair(attempt, right, word) returns _ }
  }
}

// From `at` and `typed_at` to the end of both texts, each typed word is right or forgiven for the
// next expected word, or joins the next two.
spec fn Vocabulary.fit_from(self, attempt: Attempt, at: Int, typed_at: Int) -> Bool {
  decreases attempt.typed.size - typed_at

  (wanted, typed) = (attempt.wanted, attempt.typed)
  if not (0 <= at < wanted.size and 0 <= typed_at < typed.size) {
    return at == wanted.size and typed_at == typed.size
  }

  (@judge_pair(attempt, wanted[at], typed[typed_at]) is not :different_word
      and @fit_from(attempt, at + 1, typed_at + 1))
    or (at + 1 < wanted.size
      and @is_join(attempt, wanted[at], wanted[at + 1], typed[typed_at])
      and @fit_from(attempt, at + 2, typed_at + 1))
}

fn Vocabulary.mark(self, attempt: Attempt) -> List<Mark> {
  from attempt

  claim expected_words(result) == attempt.wanted and typed_words(result) == attempt.typed
  claim every mark in result {
    if mark is :pair(right, word, verdict) { verdict == @judge_pair(attempt, right, word) }
  }

  claim every mark in result {
    if mark is :join(first, second, word) { @is_join(attempt, first, second, word) }
  }

  claim if not result.any(mark => mark.is_fault()) {
    attempt.typed.size + result.count(mark => mark is :join(_, _, _)) == attempt.wanted.size
  }

  claim if @can_judge(attempt) {
    (not result.any(mark => mark.is_fault())) == @fit_from(attempt, 0, 0)
  }

  Attempt { wanted, typed, .. } = attempt
  steps = @best_steps(attempt)
  var marks = List<Mark>(), wanted_at: Size = 0, typed_at: Size = 0
  for done, step in steps {
    invariant lining_up.cover(steps[done..], wanted.size - wanted_at, typed.size - typed_at)
    invariant lining_up.cover(steps[..done], wanted_at, typed_at)
    invariant wanted_at <= wanted.size and typed_at <= typed.size
    invariant expected_words(marks) == wanted[..wanted_at]
    invariant typed_words(marks) == typed[..typed_at]
    invariant every mark in marks {
      if mark is :pair(right, word, verdict) { verdict == @judge_pair(attempt, right, word) }
    }

    invariant every mark in marks {
      if mark is :join(first, second, word) { @is_join(attempt, first, second, word) }
    }

    invariant marks.any(mark => mark.is_fault())
      or typed_at + marks.count(mark => mark is :join(_, _, _)) == wanted_at
    invariant if @can_judge(attempt) {
      @fit_from(attempt, 0, 0)
        == (@fit_from(attempt, wanted_at, typed_at) and not marks.any(mark => mark.is_fault()))
    }

    marks.push(match step {
      :pair => {
        verdict = @judge_pair(attempt, wanted[wanted_at], typed[typed_at])
        :pair(wanted[wanted_at], typed[typed_at], verdict)
      }
      :join => :join(wanted[wanted_at], wanted[wanted_at + 1], typed[typed_at])
      :missing => :missing(wanted[wanted_at])
      :extra => :extra(typed[typed_at])
    })

    wanted_at += step.expected_count
    typed_at += step.typed_count
  }

  marks
}

fn Vocabulary.best_steps(self, attempt: Attempt) -> List<Step> {
  claim lining_up.cover(result, attempt.wanted.size, attempt.typed.size)
  claim every done, step in result {
    @is_good_step(
      attempt,
      step,
      lining_up.expected_in(result[..done]),
      lining_up.typed_in(result[..done]),
    )
  }

  // With as many words, only one way can have no fault, so that needs no search, however long.
  if @fit_in_place(attempt) {
    proof words_in_place_fit(self, attempt, 0)
    return List.filled(attempt.wanted.size, Step.pair)
  }

  wanted = attempt.wanted.map(word => Spelled.new(word, @case))
  var lineup = Lineup.new(wanted.size)
  for typed_at, word in reverse attempt.typed {
    invariant @is_lined_up(attempt, lineup, typed_at)

    typed = Spelled.new(word, @case)
    verdicts = @judge_each(attempt, wanted, typed)
    joins = @find_joins(attempt, wanted, typed)
    spec rest = lineup
    lineup.add_in_front(verdicts, joins)
    proof one_more_word_is_lined_up(self, attempt, rest, lineup, verdicts, joins, typed_at)
  }

  lineup.best()
}

// Returns true if each word is right or forgiven in its place.
fn Vocabulary.fit_in_place(self, attempt: Attempt) -> Bool {
  claim result
    == (attempt.wanted.size == attempt.typed.size and every at, word in attempt.wanted {
      @judge_pair(attempt, word, attempt.typed[at]) is not :different_word
    })

  if attempt.wanted.size != attempt.typed.size { return false }
  for at, word in attempt.wanted {
    if @judge_pair(attempt, word, attempt.typed[at]) is :different_word { return false }
  }

  true
}

// The verdict for an answer that has words, and isn't the expected sentence.
fn worst_of(marks: [Mark]) -> SentenceVerdict {
  if marks.any(mark => mark is :pair(_, _, :different_word) | :missing(_) | :extra(_)) {
    return :wrong
  }

  if marks.any(mark => mark is :pair(_, _, :typo) | :join(_, _, _)) { return :typo }
  if marks.any(mark => mark is :pair(_, _, :accent_slip)) { return :accent_slip }
  :punctuation_slip
}
