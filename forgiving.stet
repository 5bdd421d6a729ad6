// Tells a language learner's small typo from a different real word.

pub module

import unicode
import ./core/distance { distance, edits_between, only_equals_need_no_edits }
import ./core/form_table { FormTable }
import ./core/forms { Opening }
import ./core/letters { Spelling, spell }
import ./core/lining_up { Lineup, Step }
import ./core/reading { Reading, equal_as_spellings }
import ./core/splitting { compounds_of, words_of }
import ./core/word_list { Word, WordList }
import ./core/word_table { Key, WordTable, max_words }
import ./core/words { Words }

part core/caseless, core/intake, core/lookup
part core/attempt, core/joins, core/many_pairs, core/marking, core/pairs
part proofs/forgiving

// `:ignored` or `:significant`.
pub type Case = letters.Case

// From 0 to 2. An edit adds, drops or replaces a letter, or swaps two neighbors. Accents are free.
pub type Edits = distance.Edits

pub type TooLarge = form_table.TooLarge

pub type Verdict =
  | correct         // The expected word.
  | accent_slip     // The expected word's letters, with an accent missing, added or wrong.
  | typo            // Within the allowed edits of the expected word, and no closer to any other.
  | different_word  // Another real word, something closer to one, or too far off to forgive.

// How many letters the expected word needs for one edit, or two, to be forgiven. Two edits need
// both. The ranges keep a word from being edited away altogether.
pub data Tolerance { one_edit_from: Int = 3, two_edits_from: Int = 8, max_edits: Edits = 2 }
  where one_edit_from >= 2 and two_edits_from >= 3

spec fn Tolerance.allows(self, edits: Int, letter_count: Int) -> Bool {
  edits <= @max_edits
    and (edits < 1 or letter_count >= @one_edit_from)
    and (edits < 2 or letter_count >= @two_edits_from)
}

fn Tolerance.allowed_edits(self, letter_count: Size) -> Edits {
  claim result <= @max_edits and (result == 0 or result < letter_count)

  if letter_count < @one_edit_from { return 0 }
  if letter_count < @two_edits_from { min(1, @max_edits) } else { @max_edits }
}

// `Match { word: Str, edits: Edits }`, where `word` is written as it was in the vocabulary.
pub type Match = words.Match

// `Written { text: Str, start: Size }`: a word as it's written, and the byte where it starts.
pub type Written = splitting.Written

pub type Mark =
  | pair(Written, Written, Verdict)  // An expected word, and then the one that was typed for it.
  // Two expected words, and then the one that runs them together.
  | join(Written, Written, Written)
  | missing(Written)  // An expected word that wasn't typed.
  | extra(Written)    // A typed word that wasn't expected.

pub type SentenceVerdict =
  | correct           // The expected sentence.
  | punctuation_slip  // The words are right, and what's around them isn't.
  | accent_slip       // A word has an accent slip, and the rest are no worse.
  | typo              // A word has a typo or joins two, and the rest are no worse.
  | wrong             // A word is different, missing or extra, or the answer has no words.

// The marks keep the order of both texts.
pub data Marking { verdict: SentenceVerdict, marks: List<Mark> }

// The real words of a language, indexed for spelling. It never changes once it's built.
pub type Vocabulary {
  case: Case,
  words: Words,
  whole: WordTable,
  forms: FormTable,
  caseless: Caseless?,
  given: ProofOnly<Given>,
}
  claim are_the_words_of(@words.list.words, @given.texts, @case)
  claim are_filed_whole(@words.list.words, @whole)
  claim @forms.word_count() == @words.count() and every group in @words.groups { @forms.has(group) }
  claim (@caseless is none) == (@case is :ignored)
  claim if @caseless is some(caseless) { caseless.is_of(@given.texts) }

// What `Vocabulary.new` was given. Only proofs keep it.
data Given { texts: List<Text> }

// One of the texts isn't blank, and has this spelling when it's read with `case`.
spec fn Given.lists(self, spelling: Spelling, case: Case) -> Bool {
  not spelling.letters.is_empty() and any text in @texts { spell(text, case) == spelling }
}

// The same, whatever its accents.
spec fn Given.lists_letters(self, letters: [Char], case: Case) -> Bool {
  not letters.is_empty() and any text in @texts { spell(text, case).letters == letters }
}

spec fn Vocabulary.is_within(self, text: Str, typed: [Char], limit: Int) -> Bool {
  word = spell(text, @case).letters
  not word.is_empty() and distance(typed, word) <= limit
}

spec fn Vocabulary.has_word_within(self, typed: [Char], limit: Int) -> Bool {
  any text in @given.texts { @is_within(text, typed, limit) }
}

// Capitals aside, the answer spells a word and not the expected one, or has a word's letters and
// not the expected one's.
spec fn Vocabulary.is_another_word(self, expected: Str, answer: Str) -> Bool {
  typed = spell(answer, :ignored)
  wanted = spell(expected, :ignored)
  (@given.lists(typed, :ignored) and typed != wanted)
    or (@given.lists_letters(typed.letters, :ignored) and typed.letters != wanted.letters)
}

// Blank words are left out, and so is a word that repeats an earlier one.
pub fn Vocabulary.new(texts: [Str], case: Case = :ignored) -> Vocabulary fails TooLarge {
  claim if succeeds { result.given.texts == texts and result.case == case }

  // A word has at most 56 forms, counting those in its crowd, so this many always fit.
  claim if texts.size <= 1 << 26 { succeeds }
  claim never panics except [form_table.overflow_number]
  claim terminates

  var whole = WordTable.new(min(texts.size, max_words))
  var list = distinct_words(texts, case, edit whole)
  whole.renumber(words.sort(edit list))
  (grouped, groups) = words.group(list)
  forms = FormTable.new(groups, grouped.count())
  caseless = if case is :significant { Caseless.new(texts) } else { none }
  Vocabulary { case, whole, forms, caseless, words: grouped, given: proof_only(Given { texts }) }
}

pub fn Vocabulary.word_count(self) -> Int {
  claim never panics

  @words.count()
}

// The size of the tables of hashes, which doesn't include the words themselves.
pub fn Vocabulary.table_bytes(self) -> Int {
  claim never panics

  @forms.byte_count() + @whole.byte_count() + (@caseless?.whole.byte_count() else 0)
}

// Marks `answer` against `expected`, which needn't be in the vocabulary.
pub fn Vocabulary.check(
  self,
  expected: Str,
  answer: Str,
  tolerance: Tolerance = Tolerance {},
) -> Verdict {
  spec typed = spell(answer, @case)
  spec wanted = spell(expected, @case)
  spec edits = distance(typed.letters, wanted.letters)

  // The right answer is always marked correct, and nothing else is.
  claim (result is :correct) == (typed == wanted)

  // Neither another real word nor a blank is ever excused.
  claim if @given.lists(typed, @case) { result is :correct | :different_word }
  claim if @has(answer) { result is :correct | :different_word }
  claim if typed.letters.is_empty() { result is :correct | :different_word }

  // That holds whatever capitals the word is typed with, and whether or not they count.
  claim if @is_another_word(expected, answer) { result is :correct | :different_word }

  // An accent slip has the expected word's letters, and a typo is within the allowed edits.
  claim if result is :accent_slip { typed.letters == wanted.letters }
  claim if result is :typo { edits >= 1 and tolerance.allows(edits, wanted.letters.size) }

  // Each of the lesson's settings holds, whatever the others are.
  claim if wanted.letters.size < tolerance.one_edit_from { result is not :typo }
  claim if wanted.letters.size < tolerance.two_edits_from and result is :typo { edits == 1 }
  claim if result is :typo { edits <= tolerance.max_edits }

  // A slip within the allowed edits is forgiven, unless it's another word or is closer to one.
  claim if typed != wanted and tolerance.allows(edits, wanted.letters.size) {
    (result is :accent_slip | :typo)
      == not (@given.lists(typed, @case)
        or @has_word_within(typed.letters, edits - 1)
        or (@case is :significant and @is_another_word(expected, answer)))
  }

  claim never panics
  claim terminates

  if answer == expected { return :correct }
  caseless = @caseless else return @judge(expected, answer, tolerance)
  @judge_both_ways(caseless, expected, answer, tolerance)
}

// Marks `answer` against `expected` word by word. The tolerance applies to each word.
pub fn Vocabulary.check_sentence(
  self,
  expected: Str,
  answer: Str,
  tolerance: Tolerance = Tolerance {},
) -> Marking {
  from expected, answer

  spec wanted = words_of(expected)
  spec typed = words_of(answer)
  spec judged = @read_attempt(expected, answer, tolerance)
  spec is_forgiven = result.verdict is :punctuation_slip | :accent_slip | :typo

  // Every word of both texts is in exactly one mark, in order.
  claim expected_words(result.marks) == wanted and typed_words(result.marks) == typed

  // The right sentence is always marked correct, and nothing else is.
  claim (result.verdict is :correct) == (spell(answer, @case) == spell(expected, @case))

  // Any other is forgiven exactly when it has words, and in its place each is right, is forgiven or
  // joins two.
  claim if result.verdict is not :correct and @can_judge(judged) {
    is_forgiven == (typed.size > 0 and @fit_from(judged, 0, 0))
  }

  // So a missing, extra or different word is never excused.
  claim if is_forgiven {
    typed.size + result.marks.count(mark => mark is :join(_, _, _)) == wanted.size
      and not result.marks.any(mark => mark.is_fault())
  }

  // A word that's excused is never another real word, whatever its capitals. Only a first word
  // that may owe its capital to its place can be typed as the word that's listed without one.
  claim every mark in result.marks {
    if mark is :pair(right, word, :accent_slip | :typo) {
      not @is_another_word(right.text, word.text)
        and (not @has(word.text)
          or (right == wanted.first() and @case is :significant and not @has(right.text)))
    }
  }

  // A listed compound is forgiven nothing but capitals and punctuation.
  claim every compound in compounds_of(answer) {
    if @given.lists(spell(compound.text, :ignored), :ignored) {
      every mark in result.marks {
        match mark {
          :pair(right, word, :accent_slip | :typo) => if compound.words.has(word) {
            spell(word.text, :ignored) == spell(right.text, :ignored)
          }
          :join(_, _, word) => not compound.words.has(word)
          else => true
        }
      }
    }
  }

  // A pair gets the verdict of its two words alone, but for that capital, a typo in a number and a
  // slip in a listed compound.
  claim every mark in result.marks {
    if mark is :pair(right, word, verdict) { verdict == @judge_pair(judged, right, word) }
  }

  // A joined word has exactly the letters of its two expected words, and neither has a digit. It
  // hides no other word, whole or in either part, whatever its capitals.
  claim every mark in result.marks {
    if mark is :join(first, second, word) {
      joined = spell(word.text, @case)
      joined.letters == spell(first.text, @case).letters + spell(second.text, @case).letters
        and not (has_digit(first.text) or has_digit(second.text))
        and tolerance.max_edits > 0
        and not @given.lists(joined, @case)
        and not @given.lists_letters(spell(word.text, :ignored).letters, :ignored)
        and not @hides_another_word(first, second, word)
    }
  }

  // A forgiven sentence is named for its worst pair, and a join counts as a typo.
  claim if is_forgiven {
    (result.verdict is :typo)
        == result.marks.any(mark => mark is :pair(_, _, :typo) | :join(_, _, _))
      and (result.verdict is :punctuation_slip)
        == result.marks.all(mark => mark is :pair(_, _, :correct))
  }

  claim never panics
  claim terminates

  attempt = @read_attempt(expected, answer, tolerance)
  marks = @mark(attempt)
  if @check(expected, answer, tolerance) is :correct { return Marking { verdict: :correct, marks } }
  Marking { verdict: if attempt.typed.is_empty() { :wrong } else { worst_of(marks) }, marks }
}

// Returns true if `typed` spells one of the words, accents included.
pub simd fn Vocabulary.has(self, typed: Str) -> Bool {
  // It knows each word that was given to `new` and isn't blank, and no other.
  claim result == @given.lists(spell(typed, @case), @case)
  claim never panics
  claim terminates

  reading = Reading.new(typed, @case)
  proof words_are_the_given_ones(@words.list.words, @given, @case, reading, spell(typed, @case))
  has_spelling(@words.list, @whole, @case, reading, reading.key())
}

// Returns every word within `limit` edits of `typed`, closest first, and then in vocabulary order.
pub fn Vocabulary.near(self, typed: Str, limit: Edits = 2) -> List<Match> {
  spec letters = spell(typed, @case).letters

  // Every word within the limit is found, though a repeated one may be written another way.
  claim every text in @given.texts {
    if @is_within(text, letters, limit) {
      any found in result { spell(found.word, @case) == spell(text, @case) }
    }
  }

  // No other is found, and each comes with its distance.
  claim every found in result {
    @given.texts.has(found.word)
      and @is_within(found.word, letters, limit)
      and found.edits == distance(letters, spell(found.word, @case).letters)
  }

  // The closest come first.
  claim every at in 1..result.size { result[at - 1].edits <= result[at].edits }
  claim never panics
  claim terminates

  @within(Reading.new(typed, @case), limit)
}

simd fn Vocabulary.judge(self, expected: Str, answer: Str, tolerance: Tolerance) -> Verdict {
  spec answered = spell(answer, @case)
  spec right = spell(expected, @case)
  spec needed = distance(answered.letters, right.letters)

  claim (result is :correct) == (answered == right)
  claim if result is :accent_slip { answered.letters == right.letters and right.letters.size > 0 }
  claim if result is :typo { needed >= 1 and tolerance.allows(needed, right.letters.size) }
  claim if tolerance.max_edits == 0 { result is not :typo }
  claim if @given.lists(answered, @case) { result is :correct | :different_word }
  claim if answered != right and tolerance.allows(needed, right.letters.size) {
    (result is :different_word)
      == (@given.lists(answered, @case) or @has_word_within(answered.letters, needed - 1))
  }

  typed = Reading.new(answer, @case)
  key = typed.key()
  @whole.prefetch(key)  // Reading the expected word hides part of this miss.

  wanted = Reading.new(expected, @case)
  proof equal_as_spellings(typed, answered, wanted, right)
  proof words_are_the_given_ones(@words.list.words, @given, @case, typed, answered)
  proof only_equals_need_no_edits(answered.letters, right.letters)
  proof close_words_are_the_given_ones(self, typed, needed - 1)
  edits = typed.edits_to(wanted, tolerance.allowed_edits(wanted.size)) else return :different_word
  if edits == 0 {
    if typed == wanted { return :correct }
    is_word = has_spelling(@words.list, @whole, @case, typed, key)
    return if is_word { :different_word } else { :accent_slip }
  }

  // A real word is no edits from itself, so the first test rules it out too. If another word is
  // only as close as the expected one, the learner gets the benefit of the doubt.
  has_closer_word =
    has_letters(@words.list, @whole, typed, key) or (edits == 2 and @has_neighbor(typed))
  if has_closer_word { :different_word } else { :typo }
}
