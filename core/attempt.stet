// Reads the words of a sentence and of its answer, as the rules for pairs and joins need them.

part of forgiving

// What the rules for a sentence go by, besides the vocabulary.
type Attempt {
  wanted: List<Written>,
  typed: List<Written>,
  listed_starts: Set<Size>,  // Where each typed word that's in a listed compound starts.
  tolerance: Tolerance,
}
  claim every at in 1..@wanted.size { @wanted[at] != @wanted[0] }

fn Attempt.is_first(self, expected: Written) -> Bool { expected == @wanted.first() }

fn Attempt.is_in_listed_compound(self, typed: Written) -> Bool { @listed_starts.has(typed.start) }

// One of the compounds is listed, and has a word that starts here.
spec fn Vocabulary.is_listed_start(self, compounds: [splitting.Compound], start: Int) -> Bool {
  any compound in compounds {
    @given.lists(spell(compound.text, :ignored), :ignored)
      and any word in compound.words { word.start == start }
  }
}

fn Vocabulary.read_attempt(self, expected: Str, answer: Str, tolerance: Tolerance) -> Attempt {
  from expected, answer

  claim result.wanted == words_of(expected) and result.typed == words_of(answer)
  claim result.tolerance == tolerance
  claim every start: Size {
    result.listed_starts.has(start) == @is_listed_start(compounds_of(answer), start)
  }

  compounds = compounds_of(answer)
  var listed_starts = Set<Size>()
  for done, compound in compounds {
    invariant every start: Size {
      listed_starts.has(start) == @is_listed_start(compounds[..done], start)
    }

    if @listed_in_any_case(spell(compound.text, :ignored)).spelling {
      listed_starts.extend(compound.words.map(word => word.start))
    }
  }

  Attempt { wanted: words_of(expected), typed: words_of(answer), listed_starts, tolerance }
}

// A word of either text, read once for all the words that it's compared with.
type Spelled { written: Written, spelling: Spelling, caseless: Spelling, has_digit: Bool }

fn Spelled.new(written: Written, case: Case) -> Spelled {
  claim result.written == written and result.is_read_with(case)

  spelling = spell(written.text, case)
  caseless = if case is :ignored { spelling } else { spell(written.text, :ignored) }
  Spelled { written, spelling, caseless, has_digit: has_digit(written.text) }
}

fn has_digit(word: Str) -> Bool { word.chars.any(unicode.is_digit) }
