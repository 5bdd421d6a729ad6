// Tells a language learner's small typo from a different real word.

pub module

import ./core/distance { edits_between }
import ./core/form_table { FormTable }
import ./core/letters { Spelling, spell }
import ./core/words { Words }

// `:ignored` or `:significant`.
pub type Case = letters.Case

// From 0 to 2. An edit adds, drops or replaces a letter, or swaps two neighbors. Accents are free.
pub type Edits = distance.Edits

pub type TooLarge = form_table.TooLarge

// `word` is written as it was in the vocabulary.
pub data Match { word: Str, edits: Edits }

// The real words of a language, indexed for spelling. It never changes once it's built.
pub type Vocabulary { case: Case, words: Words, forms: FormTable }

// Blank words are left out, and so is a word that repeats an earlier one.
pub fn Vocabulary.new(texts: [Str], case: Case = :ignored) -> Vocabulary fails TooLarge {
  var kept = Words.new(), seen = Set<Spelling>()
  for text in texts {
    spelling = spell(text, case)
    if not spelling.letters.is_empty() and seen.add(spelling) { kept.push(text, spelling) }
  }

  Vocabulary { case, forms: FormTable.new(kept), words: kept }
}

pub fn Vocabulary.word_count(self) -> Int { @words.count() }

// The size of the table of hashes, which doesn't include the words themselves.
pub fn Vocabulary.table_bytes(self) -> Int { @forms.byte_count() }

// Returns true if `typed` spells one of the words, accents included.
pub fn Vocabulary.has(self, typed: Str) -> Bool { @has_spelling(spell(typed, @case)) }

// Returns every word within `limit` edits of `typed`, closest first, and then in vocabulary order.
pub fn Vocabulary.near(self, typed: Str, limit: Edits = 2) -> List<Match> {
  var found = List<(Edits, u32)>()
  @each_within(spell(typed, @case).letters, limit, (id, edits) => found.push((edits, id)))
  found.sort()
  found.dedup()
  found.map(((edits, id)) => Match { word: @words.text(id), edits })
}

fn Vocabulary.has_spelling(self, typed: Spelling) -> Bool {
  var is_found = false
  @each_within(typed.letters, 0, (id, _) => {
    if @words.accents(id) == typed.accents { is_found = true }
  })

  is_found
}

// Visits the id and distance of each word within `limit` edits, perhaps more than once.
fn Vocabulary.each_within(self, typed: [Char], limit: Edits, visit: fn(u32, Edits)) {
  @forms.each_candidate(typed, limit, id => {
    if edits_between(typed, @words.letters(id), limit) is some(edits) { visit(id, edits) }
  })
}
