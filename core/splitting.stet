// Divides a sentence into its words.

import unicode
import ./letters { is_apostrophe }

// A word as it's written, and the byte where it starts in its sentence.
pub data Written { text: Str, start: Size }

pub fn Written.end(self) -> Int { @start + @text.size }

pub spec fn Written.is_in(self, sentence: Str) -> Bool {
  @end() <= sentence.size
    and sentence.bytes[@start..@end()] == @text.bytes
    and sentence.is_boundary(@start)
    and sentence.is_boundary(@end())
}

// Whitespace and punctuation divide words, apart from one punctuation mark between two digits, and
// a hyphen that's a number's sign. Invisible characters divide nothing, and alone aren't a word.
pub fn words_of(sentence: Str) -> List<Written> {
  // Each word is where it says it is, and they go from left to right.
  claim every word in result { word.is_in(sentence) }
  claim every at, word in result {
    every earlier in result[..at] { earlier.end() < word.start }
  }

  claim never panics
  claim terminates

  var words = List<Written>(), start: Size = 0, is_in_word = false, is_after_digit = false
  for (at, c) in unicode.char_indices(sentence) {
    invariant sentence.is_boundary(start)

    if unicode.is_default_ignorable(c) { continue }
    next = at + c.utf8_size()
    may_be_in_number = is_after_digit or (c == '-' and not is_in_word)
    divides = c.is_space()
      or (is_punctuation(c) and not (may_be_in_number and starts_with_digit(sentence[next..])))
    if divides {
      if is_in_word { words.push(Written { text: sentence[start..at], start }) }
      start = next
    }

    is_in_word = not divides
    is_after_digit = unicode.is_digit(c)
  }

  if is_in_word { words.push(Written { text: sentence[start..], start }) }
  words
}

// A whole run of two or more words, with just one apostrophe or hyphen between each two.
pub data Compound { text: Str, words: List<Written> }

pub fn compounds_of(sentence: Str) -> List<Compound> {
  claim never panics
  claim terminates

  words = words_of(sentence)
  var compounds = List<Compound>(), first: Size = 0
  for at, word in words {
    if words.get(at + 1) is some(next) and is_link(sentence[word.end()..next.start]) { continue }
    if first < at {
      text = sentence[words[first].start..word.end()]
      compounds.push(Compound { text, words: words[first..at + 1] })
    }

    first = at + 1
  }

  compounds
}

fn is_link(gap: Str) -> Bool {
  gap.decode_char(0) is some((c, size)) and size == gap.size and (c == '-' or is_apostrophe(c))
}

fn is_punctuation(c: Char) -> Bool {
  match unicode.category(c) {
    :connector_punctuation | :dash_punctuation | :other_punctuation => true
    :open_punctuation | :close_punctuation | :initial_punctuation | :final_punctuation => true
    :modifier_letter => is_apostrophe(c)  // Unicode classes one apostrophe as a letter.
    else => false
  }
}

fn starts_with_digit(text: Str) -> Bool { first_visible(text) is some(c) and unicode.is_digit(c) }

fn first_visible(text: Str) -> Char? {
  for c in text.chars {
    if not unicode.is_default_ignorable(c) { return c }
  }

  none
}
