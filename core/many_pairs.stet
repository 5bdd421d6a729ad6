// Judges a typed word against every word of a sentence. `judge_pair` would read both words again
// for each pair, and search the vocabulary again, which is too slow for a long answer.

part of forgiving

// What the vocabulary has to say about a typed word, whichever word was expected.
data Rivals { exact: Listed, caseless: Listed, has_neighbor: Bool }

// A neighbor is slow to find, and only matters against a word that's two edits away.
simd fn Vocabulary.rivals_of(self, typed: Spelled, needs_neighbor: Bool) -> Rivals {
  proved require typed.is_read_with(@case)
  claim result.are_of(typed, self, needs_neighbor)

  reading = Reading.of(typed.spelling)
  proof words_are_the_given_ones(@words.list.words, @given, @case, reading, typed.spelling)
  proof close_words_are_the_given_ones(self, reading, 0)
  exact = listed_in(@words.list, @whole, @case, reading)
  caseless = if @case is :ignored { exact } else { @listed_in_any_case(typed.caseless) }
  has_neighbor = needs_neighbor and (exact.letters or @has_neighbor(reading))
  Rivals { exact, caseless, has_neighbor }
}

// `count` is none if it takes more edits than the expected word is allowed.
fn Rivals.verdict(
  self,
  wanted: Spelled,
  typed: Spelled,
  is_in_listed_compound: Bool,
  count: Edits?,
) -> Verdict {
  edits = count else return :different_word
  if typed.spelling == wanted.spelling { return :correct }
  has_closer_word = match edits {
    0 => @exact.spelling
    1 => @exact.letters
    2 => @has_neighbor
  }

  is_another_word = ((@caseless.spelling or is_in_listed_compound)
      and typed.caseless != wanted.caseless)
    or (@caseless.letters and typed.caseless.letters != wanted.caseless.letters)
  if has_closer_word or is_another_word { return :different_word }
  if edits == 0 { return :accent_slip }
  if wanted.has_digit { :different_word } else { :typo }
}

// Gives `judge_pair`'s verdict for each of a sentence's words.
fn Vocabulary.judge_each(
  self,
  attempt: Attempt,
  wanted: [Spelled],
  typed: Spelled,
) -> List<Verdict> {
  proved require typed.is_read_with(@case) and every word in wanted { word.is_read_with(@case) }
  proved require every at in 1..wanted.size { not attempt.is_first(wanted[at].written) }
  claim result.size == wanted.size
  claim every at, word in wanted {
    if @judge_pair(attempt, word.written, typed.written) returns alone { result[at] == alone }
  }

  counts = wanted.map(word => {
    letters = word.spelling.letters
    edits_between(typed.spelling.letters, letters, attempt.tolerance.allowed_edits(letters.size))
  })

  rivals = @rivals_of(typed, counts.any(edits => edits == 2))
  is_in_listed_compound = attempt.is_in_listed_compound(typed.written)
  var verdicts = List<Verdict>()
  for at, word in wanted {
    invariant verdicts.size == at and every i, verdict in verdicts {
      if @judge_pair(attempt, wanted[i].written, typed.written) returns alone { verdict == alone }
    }

    proof rivals_decide_the_pair(self, attempt, rivals, word, typed, counts[at])
    verdicts.push(
      if at == 0 and word.caseless == typed.caseless {
        @judge_pair(attempt, word.written, typed.written)  // It may only lack its capital.
      } else {
        rivals.verdict(word, typed, is_in_listed_compound, counts[at])
      }
    )
  }

  verdicts
}
