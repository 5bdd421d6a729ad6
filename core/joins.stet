// Decides whether a typed word is two expected ones with the gap between them left out.

part of forgiving

// The rule for joins: the typed word runs the other two together, and may be forgiven for it.
// `find_joins` is proved to follow it.
spec fn Vocabulary.is_join(
  self,
  attempt: Attempt,
  first: Written,
  second: Written,
  typed: Written,
) -> Bool {
  spell(typed.text, @case).letters
      == spell(first.text, @case).letters + spell(second.text, @case).letters
    and not (has_digit(first.text) or has_digit(second.text))
    and attempt.tolerance.max_edits > 0
    and not attempt.is_in_listed_compound(typed)
    and not @given.lists(spell(typed.text, @case), @case)
    and not @given.lists_letters(spell(typed.text, :ignored).letters, :ignored)
    and not @hides_another_word(first, second, typed)
}

// Capitals aside, the typed word's part for `first`, or the rest, spells a word and not its
// expected one.
spec fn Vocabulary.hides_another_word(
  self,
  first: Written,
  second: Written,
  typed: Written,
) -> Bool {
  (head, tail) = spell(typed.text, :ignored).cut(spell(first.text, :ignored).letters.size)
  (@given.lists(head, :ignored) and head != spell(first.text, :ignored))
    or (@given.lists(tail, :ignored) and tail != spell(second.text, :ignored))
}

// Says for each of a sentence's words whether the typed one joins it and the next.
fn Vocabulary.find_joins(self, attempt: Attempt, wanted: [Spelled], typed: Spelled) -> List<Bool> {
  proved require typed.is_read_with(@case) and every word in wanted { word.is_read_with(@case) }
  claim result.size == wanted.size
  claim every at, is_joined in result {
    is_joined
      == (at + 1 < wanted.size
        and @is_join(attempt, wanted[at].written, wanted[at + 1].written, typed.written))
  }

  if attempt.tolerance.max_edits == 0 or attempt.is_in_listed_compound(typed.written) {
    return List.filled(wanted.size, false)
  }

  var joins = List.filled_by(wanted.size, at => {
    at + 1 < wanted.size and typed.runs_together(wanted[at], wanted[at + 1])
  })

  if not joins.has(true) { return joins }

  // Another real word is never excused, so "decrire" doesn't join "d'écrire".
  rivals = @rivals_of(typed, false)
  if rivals.exact.spelling or rivals.caseless.letters { return List.filled(wanted.size, false) }

  // Nor is one excused as a part. A long sentence may cut the word in the same place many times.
  var by_cut = Map<Size, ListedParts>()
  spec before = joins
  for at in 0..wanted.size {
    invariant every cut, parts in by_cut { parts.are_of(typed.caseless, cut, @given) }
    invariant joins.size == wanted.size and every i in at..wanted.size { joins[i] == before[i] }
    invariant every i in 0..at {
      joins[i]
        == (before[i]
          and not @hides_another_word(wanted[i].written, wanted[i + 1].written, typed.written))
    }

    if not joins[at] { continue }
    cut = wanted[at].caseless.letters.size
    parts = by_cut.get_or_insert_by(cut, () => @listed_parts(typed.caseless, cut))
    joins[at] = not parts.has_other_than(wanted[at], wanted[at + 1])
  }

  joins
}

// The two parts of a typed word, read with case ignored. Each is none unless it's a listed word.
data ListedParts { head: Spelling?, tail: Spelling? }

fn Vocabulary.listed_parts(self, typed: Spelling, cut: Size) -> ListedParts {
  proved require typed.is_sound()
  claim result.are_of(typed, cut, @given)

  (head, tail) = typed.cut(cut)
  ListedParts {
    head: if @listed_in_any_case(head).spelling { head } else { none },
    tail: if @listed_in_any_case(tail).spelling { tail } else { none },
  }
}

// A joined part has its expected word's letters, so this is the one way for `check` to refuse it.
fn ListedParts.has_other_than(self, first: Spelled, second: Spelled) -> Bool {
  (@head is some(head) and head != first.caseless)
    or (@tail is some(tail) and tail != second.caseless)
}

fn Spelled.runs_together(self, first: Spelled, second: Spelled) -> Bool {
  claim result
    == (@spelling.letters == first.spelling.letters + second.spelling.letters
      and not first.has_digit
      and not second.has_digit)

  (letters, head, tail) =
    (@spelling.letters[..], first.spelling.letters[..], second.spelling.letters[..])
  letters.size == head.size + tail.size
    and letters[..head.size] == head
    and letters[head.size..] == tail
    and not (first.has_digit or second.has_digit)
}
