// Marks each word of a sentence.

part of forgiving

fn Vocabulary.mark(self, wanted: [Written], typed: [Written], tolerance: Tolerance) -> List<Mark> {
  from wanted, typed

  var marks = List<Mark>(), wanted_at: Size = 0, typed_at: Size = 0
  for step in @best_steps(wanted, typed, tolerance) {
    marks.push(match step {
      :pair => {
        verdict =
          @judge_pair(wanted[wanted_at].text, typed[typed_at].text, wanted_at == 0, tolerance)
        :pair(wanted[wanted_at], typed[typed_at], verdict)
      }
      :missing => :missing(wanted[wanted_at])
      :extra => :extra(typed[typed_at])
    })

    if step is not :extra { wanted_at += 1 }
    if step is not :missing { typed_at += 1 }
  }

  marks
}

fn Vocabulary.best_steps(
  self,
  wanted: [Written],
  typed: [Written],
  tolerance: Tolerance,
) -> List<Step> {
  // Only one way can have no fault, so a good answer needs no search, however long it is.
  if @fit_in_place(wanted, typed, tolerance) { return List.filled(wanted.size, Step.pair) }
  spelled = wanted.map(word => Spelled.new(word.text, @case))
  line_up(wanted.size, typed.size, at => {
    @judge_each(spelled, Spelled.new(typed[at].text, @case), tolerance)
  })
}

// Returns true if each word is right or forgiven in its place.
fn Vocabulary.fit_in_place(
  self,
  wanted: [Written],
  typed: [Written],
  tolerance: Tolerance,
) -> Bool {
  if wanted.size != typed.size { return false }
  for at, word in wanted {
    if @judge_pair(word.text, typed[at].text, at == 0, tolerance) is :different_word {
      return false
    }
  }

  true
}

// Gives `check`'s verdict, but for the first word's capital and a typo in a number.
fn Vocabulary.judge_pair(
  self,
  expected: Str,
  answer: Str,
  is_first: Bool,
  tolerance: Tolerance,
) -> Verdict {
  is_excused = is_first and tolerance.max_edits > 0 and @lacks_opening_capital(expected, answer)
  verdict: Verdict = if is_excused { :typo } else { @check(expected, answer, tolerance) }
  if verdict is :typo and has_digit(expected) { :different_word } else { verdict }
}

// A word that's listed with its capital has that wherever it stands, and doesn't owe it to its
// place.
fn Vocabulary.lacks_opening_capital(self, expected: Str, answer: Str) -> Bool {
  if @case is :ignored or spell(answer, :ignored) != spell(expected, :ignored) { return false }
  typed = spell(answer, :significant)
  typed != spell(expected, :significant)
    and typed == spell(with_small_first_letter(expected), :significant)
    and not @has(expected)
}

// The word is decomposed first, so that İ keeps its dot as `spell` has it.
fn with_small_first_letter(word: Str) -> Text {
  var chars = unicode.nfd(word).char_list()
  if edit chars.first_where(c => not unicode.is_default_ignorable(c)) is some(first) {
    first = unicode.lower_char(first)
  }

  Text.from_chars(chars)
}

fn has_digit(word: Str) -> Bool { word.chars.any(unicode.is_digit) }

// The verdict for an answer that has words, and isn't the expected sentence.
fn worst_of(marks: [Mark]) -> SentenceVerdict {
  if marks.any(mark => mark is :pair(_, _, :different_word) | :missing(_) | :extra(_)) {
    return :wrong
  }

  if marks.any(mark => mark is :pair(_, _, :typo)) { return :typo }
  if marks.any(mark => mark is :pair(_, _, :accent_slip)) { return :accent_slip }
  :punctuation_slip
}
