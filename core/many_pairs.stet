// Judges a typed word against every word of a sentence. `judge_pair` would read both words again
// for each pair, and search the vocabulary again, which is too slow for a long answer.

part of forgiving

// A word of either text, read once for all the words that it's compared with.
type Spelled { written: Written, spelling: Spelling, caseless: Spelling, has_digit: Bool }

fn Spelled.new(written: Written, case: Case) -> Spelled {
  claim result.written == written and result.is_read_with(case)

  spelling = spell(written.text, case)
  caseless = if case is :ignored { spelling } else { spell(written.text, :ignored) }
  Spelled { written, spelling, caseless, has_digit: has_digit(written.text) }
}

// Whether some word of the vocabulary has a typed word's spelling, and whether one has its letters.
data Listed { spelling: Bool, letters: Bool }

fn listed_in(list: WordList, whole: WordTable, case: Case, typed: Reading) -> Listed {
  proved require are_filed_whole(list.words, whole)
  proved require every word in list.words { is_word_for(word, case) }
  claim result.spelling == any word in list.words { word.reading == typed }
  claim result.letters == any word in list.words { word.reading.bare() == typed.bare() }

  key = typed.key()
  Listed {
    spelling: has_spelling(list, whole, case, typed, key),
    letters: has_letters(list, whole, typed, key),
  }
}

// `typed` is read with case ignored.
simd fn Vocabulary.listed_in_any_case(self, typed: Spelling) -> Listed {
  proved require typed.is_sound()
  claim result.is_of(typed, @given, :ignored)

  reading = Reading.of(typed)
  if @caseless is some(kept) {
    proof words_are_the_given_ones(kept.list.words, @given, :ignored, reading, typed)
    return listed_in(kept.list, kept.whole, :ignored, reading)
  }

  proof words_are_the_given_ones(@words.list.words, @given, :ignored, reading, typed)
  listed_in(@words.list, @whole, :ignored, reading)
}

// What the vocabulary has to say about a typed word, whichever word was expected.
data Rivals { exact: Listed, caseless: Listed, has_neighbor: Bool }

// A neighbor is slow to find, and only matters against a word that's two edits away.
simd fn Vocabulary.rivals_of(self, typed: Spelled, needs_neighbor: Bool) -> Rivals {
  proved require typed.is_read_with(@case)
  claim result.are_of(typed, self, needs_neighbor)

  reading = Reading.of(typed.spelling)
  proof words_are_the_given_ones(@words.list.words, @given, @case, reading, typed.spelling)
  proof close_words_are_the_given_ones(self, reading, 0)
  exact = listed_in(@words.list, @whole, @case, reading)
  caseless = if @case is :ignored { exact } else { @listed_in_any_case(typed.caseless) }
  has_neighbor = needs_neighbor and (exact.letters or @has_neighbor(reading))
  Rivals { exact, caseless, has_neighbor }
}

// `count` is none if it takes more edits than the expected word is allowed.
fn Rivals.verdict(
  self,
  wanted: Spelled,
  typed: Spelled,
  is_in_listed_compound: Bool,
  count: Edits?,
) -> Verdict {
  edits = count else return :different_word
  if typed.spelling == wanted.spelling { return :correct }
  has_closer_word = match edits {
    0 => @exact.spelling
    1 => @exact.letters
    2 => @has_neighbor
  }

  is_another_word = ((@caseless.spelling or is_in_listed_compound)
      and typed.caseless != wanted.caseless)
    or (@caseless.letters and typed.caseless.letters != wanted.caseless.letters)
  if has_closer_word or is_another_word { return :different_word }
  if edits == 0 { return :accent_slip }
  if wanted.has_digit { :different_word } else { :typo }
}

// Gives `judge_pair`'s verdict for each of a sentence's words.
fn Vocabulary.judge_each(
  self,
  attempt: Attempt,
  wanted: [Spelled],
  typed: Spelled,
) -> List<Verdict> {
  proved require typed.is_read_with(@case) and every word in wanted { word.is_read_with(@case) }
  proved require every at in 1..wanted.size { not attempt.is_first(wanted[at].written) }
  claim result.size == wanted.size
  claim every at, word in wanted {
    if @judge_pair(attempt, word.written, typed.written) returns alone { result[at] == alone }
  }

  counts = wanted.map(word => {
    letters = word.spelling.letters
    edits_between(typed.spelling.letters, letters, attempt.tolerance.allowed_edits(letters.size))
  })

  rivals = @rivals_of(typed, counts.any(edits => edits == 2))
  is_in_listed_compound = attempt.is_in_listed_compound(typed.written)
  var verdicts = List<Verdict>()
  for at, word in wanted {
    invariant verdicts.size == at and every i, verdict in verdicts {
      if @judge_pair(attempt, wanted[i].written, typed.written) returns alone { verdict == alone }
    }

    proof rivals_decide_the_pair(self, attempt, rivals, word, typed, counts[at])
    verdicts.push(
      if at == 0 and word.caseless == typed.caseless {
        @judge_pair(attempt, word.written, typed.written)  // It may only lack its capital.
      } else {
        rivals.verdict(word, typed, is_in_listed_compound, counts[at])
      }
    )
  }

  verdicts
}

// Says for each of a sentence's words whether the typed one joins it and the next.
fn Vocabulary.find_joins(self, attempt: Attempt, wanted: [Spelled], typed: Spelled) -> List<Bool> {
  proved require typed.is_read_with(@case) and every word in wanted { word.is_read_with(@case) }
  claim result.size == wanted.size
  claim every at, is_joined in result {
    is_joined
      == (at + 1 < wanted.size
        and @is_join(attempt, wanted[at].written, wanted[at + 1].written, typed.written))
  }

  if attempt.tolerance.max_edits == 0 or attempt.is_in_listed_compound(typed.written) {
    return List.filled(wanted.size, false)
  }

  var joins = List.filled_by(wanted.size, at => {
    at + 1 < wanted.size and typed.runs_together(wanted[at], wanted[at + 1])
  })

  if not joins.has(true) { return joins }

  // Another real word is never excused, so "decrire" doesn't join "d'écrire".
  rivals = @rivals_of(typed, false)
  if rivals.exact.spelling or rivals.caseless.letters { return List.filled(wanted.size, false) }

  // Nor is one excused as a part. A long sentence may cut the word in the same place many times.
  var by_cut = Map<Size, ListedParts>()
  spec before = joins
  for at in 0..wanted.size {
    invariant every cut, parts in by_cut { parts.are_of(typed.caseless, cut, @given) }
    invariant joins.size == wanted.size and every i in at..wanted.size { joins[i] == before[i] }
    invariant every i in 0..at {
      joins[i]
        == (before[i]
          and not @hides_another_word(wanted[i].written, wanted[i + 1].written, typed.written))
    }

    if not joins[at] { continue }
    cut = wanted[at].caseless.letters.size
    parts = by_cut.get_or_insert_by(cut, () => @listed_parts(typed.caseless, cut))
    joins[at] = not parts.has_other_than(wanted[at], wanted[at + 1])
  }

  joins
}

// The two parts of a typed word, read with case ignored. Each is none unless it's a listed word.
data ListedParts { head: Spelling?, tail: Spelling? }

fn Vocabulary.listed_parts(self, typed: Spelling, cut: Size) -> ListedParts {
  proved require typed.is_sound()
  claim result.are_of(typed, cut, @given)

  (head, tail) = typed.cut(cut)
  ListedParts {
    head: if @listed_in_any_case(head).spelling { head } else { none },
    tail: if @listed_in_any_case(tail).spelling { tail } else { none },
  }
}

// A joined part has its expected word's letters, so this is the one way for `check` to refuse it.
fn ListedParts.has_other_than(self, first: Spelled, second: Spelled) -> Bool {
  (@head is some(head) and head != first.caseless)
    or (@tail is some(tail) and tail != second.caseless)
}

fn Spelled.runs_together(self, first: Spelled, second: Spelled) -> Bool {
  claim result
    == (@spelling.letters == first.spelling.letters + second.spelling.letters
      and not first.has_digit
      and not second.has_digit)

  (letters, head, tail) =
    (@spelling.letters[..], first.spelling.letters[..], second.spelling.letters[..])
  letters.size == head.size + tail.size
    and letters[..head.size] == head
    and letters[head.size..] == tail
    and not (first.has_digit or second.has_digit)
}
