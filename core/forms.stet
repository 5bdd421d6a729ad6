// Hashes a word's forms, which are the word with up to two letters removed, without building them.
//
// A form's hash is a sum: its size times one weight, plus each letter times the weight of its
// position. Moving a gap one place to the right changes one letter of the form, so each hash comes
// from the one before it by a single multiplication.

import random
import ./distance { Edits }

// Only this many letters at the start of a form are hashed. Equal forms still have equal hashes,
// so nothing is missed, and a long phrase can't fill the table with its forms.
const hashed_letters = 14

const size_weight: u64 = 0x9e37_79b9_7f4a_7c15
const weights: List<u64> = List.filled_by(hashed_letters, at => random.stream(1, at).next() | 1)

// The most times that `each_hash` calls `visit`.
pub const max_hashes = 1 + (hashed_letters + 1) + (hashed_letters + 1) * (hashed_letters + 2) / 2

// Passes `visit` the hash of each form of `word`, and how many letters that form lacks. A hash may
// come more than once, though the repeats that doubled letters would cause are skipped.
pub inline fn each_hash(word: [Char], max_removed: Edits, visit: fn(u64, Edits)) {
  visit(hash(word), 0)
  if max_removed >= 1 and word.size >= 1 {
    slide_gap(word, 0, hash(word[1..]), form => visit(form, 1))
  }

  if max_removed == 2 and word.size >= 2 {
    // This is the form that lacks the letter at `first` and the one after it.
    var adjacent = hash(word[2..])
    for first in 0..=min(word.size - 2, hashed_letters) {
      if first > 0 {
        adjacent = with_letter_replaced(adjacent, first - 1, word[first + 1], word[first - 1])
        if word[first] == word[first - 1] { continue }
      }

      slide_gap(word[1..], first, adjacent, form => visit(form, 2))
    }
  }
}

// Visits `start`, the hash of a form that lacks `word[gap]`, and then moves that gap to the right.
inline fn slide_gap(word: [Char], gap: Size, start: u64, visit: fn(u64)) {
  var form = start
  visit(form)
  for at in gap..min(word.size - 1, hashed_letters) {
    if word[at] != word[at + 1] {
      form = with_letter_replaced(form, at, word[at + 1], word[at])
      visit(form)
    }
  }
}

fn hash(form: [Char]) -> u64 {
  var sum = u64(form.size) *% size_weight
  for at, letter in form.first_items(hashed_letters) {
    sum = sum +% u64(Int(letter)) *% weights[at]
  }

  sum
}

fn with_letter_replaced(form: u64, at: Size, before: Char, after: Char) -> u64 {
  form +% u64.wrap(Int(after) - Int(before)) *% weights[at]
}
