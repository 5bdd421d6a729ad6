// Judges one typed word of a sentence against one expected word.

part of forgiving

// Gives `check`'s verdict, but for the first word's capital, a typo in a number and a slip in a
// listed compound.
fn Vocabulary.judge_pair(self, attempt: Attempt, wanted: Written, typed: Written) -> Verdict {
  spec checked = @check(wanted.text, typed.text, attempt.tolerance)
  spec may_owe_capital =
    attempt.is_first(wanted) and @case is :significant and not @has(wanted.text)
  spec is_same_word = spell(typed.text, :ignored) == spell(wanted.text, :ignored)

  claim (result is :correct) == (checked is :correct)
  claim if has_digit(wanted.text) { result is not :typo }
  claim if attempt.tolerance.max_edits == 0 { result is not :typo }
  claim if result is :accent_slip | :typo {
    not @is_another_word(wanted.text, typed.text)
      and (may_owe_capital or not @has(typed.text))
      and (is_same_word or not attempt.is_in_listed_compound(typed))
  }

  claim if not (may_owe_capital and is_same_word) {
    is_overruled = (checked is :typo and has_digit(wanted.text))
      or (checked is not :correct and attempt.is_in_listed_compound(typed) and not is_same_word)
    result == if is_overruled { :different_word } else { checked }
  }

  claim never panics
  claim terminates

  alone = @check(wanted.text, typed.text, attempt.tolerance)

  // The one exception that forgives comes first, so that the two that refuse have the last word:
  // "a4" for an opening "A4" is a typo here, and then refused for its digit.
  verdict = if @lacks_opening_capital(attempt, wanted, typed) { Verdict.typo } else { alone }

  // These give the same verdict, so their own order doesn't matter.
  match verdict {
    :typo if has_digit(wanted.text) => :different_word
    :accent_slip | :typo if changes_listed_compound(attempt, wanted, typed) => :different_word
    else => verdict
  }
}

// The first word is typed rightly but for a small first letter, which takes an edit to forgive. A
// word that's listed with its capital has that wherever it stands, and doesn't owe it to its place.
fn Vocabulary.lacks_opening_capital(
  self,
  attempt: Attempt,
  wanted: Written,
  typed: Written,
) -> Bool {
  if @case is :ignored or attempt.tolerance.max_edits == 0 { return false }
  if not (attempt.is_first(wanted) and is_same_but_for_capitals(wanted, typed)) { return false }
  spelling = spell(typed.text, :significant)
  spelling != spell(wanted.text, :significant)
    and spelling == spell(with_small_first_letter(wanted.text), :significant)
    and not @has(wanted.text)
}

fn changes_listed_compound(attempt: Attempt, wanted: Written, typed: Written) -> Bool {
  attempt.is_in_listed_compound(typed) and not is_same_but_for_capitals(wanted, typed)
}

fn is_same_but_for_capitals(wanted: Written, typed: Written) -> Bool {
  spell(typed.text, :ignored) == spell(wanted.text, :ignored)
}

// The word is decomposed first, so that İ keeps its dot as `spell` has it.
fn with_small_first_letter(word: Str) -> Text {
  var chars = unicode.nfd(word).char_list()
  if edit chars.first_where(c => not unicode.is_default_ignorable(c)) is some(first) {
    first = unicode.lower_char(first)
  }

  Text.from_chars(chars)
}
