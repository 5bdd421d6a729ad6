// Hashes a word's forms, which are the word with up to two letters removed, without building them.
//
// Only a form's first six letters are hashed. Equal forms still have equal hashes, so nothing is
// missed. Those letters all come from the word's first eight, so the words of a family mostly share
// their hashes, and no word has more than 28.

import ./distance { Edits, distance, edits_after, is_swap_at, pass_a_pair, pass_an_edit_of_letters }

part proofs/forms

// A word's first eight letters, from the low byte up, padded with zeros. A rare letter shares its
// code, so it has a second byte, without which the forms of Chinese words would mostly collide.
pub data Opening { codes: u64, second_bytes: u64 = 0 }

const hashed_letters = 6

// A gap is where a letter was removed, as the number of the form's letters before it.
type Gap = Int where 0 <= it <= hashed_letters

// A gap after the hashed letters can't be told from none.
const no_gap = hashed_letters

data Gaps { first: Gap, second: Gap }

// A shape is a place in `all_gaps`. Those with fewer gaps come first.
pub const shape_count = 28
pub type Shape = Int where 0 <= it < shape_count

const all_gaps: List<Gaps> = list_gaps()

fn list_gaps() -> List<Gaps> {
  var all = List<Gaps>()
  for second in reverse 0..=no_gap {
    for first in reverse 0..=second { all.push(Gaps { first, second }) }
  }

  all
}

fn Gaps.count(self) -> Int { Int(@first != no_gap) + Int(@second != no_gap) }

// The shapes of the forms that lack at most `max_removed` letters.
pub fn Opening.shapes(self, max_removed: Edits) -> Shapes {
  claim result < 1 << shape_count

  shapes_by_size[(@codes.bit_width() + 7) / 8] & shapes_by_removed[max_removed]
}

pub inline fn Opening.form_hash(self, shape: Shape) -> u64 {
  var form = cuts[shape].shorten(@codes)
  if @second_bytes != 0 { form ^= hash(cuts[shape].shorten(@second_bytes)) }
  hash(form)
}

// A search with this opening tries a hash that the word is filed under, and accepts its shape.
pub spec fn Opening.finds(self, word: Opening, limit: Edits) -> Bool {
  opaque

  any tried in 0..shape_count {
    any filed in 0..shape_count { @finds_by(tried, word, filed, limit) }
  }
}

pub spec fn Opening.finds_by(
  self,
  tried: Shape,
  word: Opening,
  filed: Shape,
  limit: Edits,
) -> Bool {
  has_bit(@shapes(limit), tried)
    and has_bit(word.shapes(2), filed)
    and has_bit(partners(tried, limit), filed)
    and @form_hash(tried) == word.form_hash(filed)
}

// Each letter has a code other than 0, and equal letters have the same two bytes.
pub spec fn are_openings_of(typed: Opening, word: Opening, a: [Char], b: [Char]) -> Bool {
  has_codes_for(typed, a.size)
    and has_codes_for(word, b.size)
    and agree_as_letters(typed.codes, word.codes, a, b)
    and agree_as_letters(typed.second_bytes, word.second_bytes, a, b)
}

// This is why the index misses nothing, though forms are cut short and only partners are accepted.
pub proof fn close_words_share_a_hash(
  typed: Opening,
  word: Opening,
  a: [Char],
  b: [Char],
  limit: Edits,
) {
  require are_openings_of(typed, word, a, b) and distance(a, b) <= limit
  claim typed.finds(word, limit)

  no_gaps = Gaps { first: no_gap, second: no_gap }
  align_the_rest(a, b, no_gaps, no_gaps, 0, 0, limit)
  prove every tried: Gaps {
    every filed: Gaps {
      if share_a_form(a, b, tried, filed, limit) { typed.finds(word, limit) }
    }
  } by {
    equal_forms_are_found(typed, word, a, b, tried, filed, limit)
  }
}

fn hash(form: u64) -> u64 {
  odd: u64 = 0x9e37_79b9_7f4a_7c15
  (form *% odd) ^ form.mul_high(odd)
}

// Masks for the hashed letters before the first gap, between the two, and after the second.
data Cut { before: u64, between: u64, after: u64 }

fn Cut.shorten(self, bytes: u64) -> u64 {
  (bytes & @before) | ((bytes >> 8) & @between) | ((bytes >> 16) & @after)
}

const cuts: List<Cut> = all_gaps.map(gaps => gaps.cut())

fn Gaps.cut(self) -> Cut {
  Cut {
    before: letter_mask(0, @first),
    between: letter_mask(@first, @second),
    after: letter_mask(@second, hashed_letters),
  }
}

fn letter_mask(start: Gap, end: Gap) -> u64 { (u64(1) << (8 * end)) - (u64(1) << (8 * start)) }

// A set of shapes, with a bit for each.
pub type Shapes = u32

fn shapes_where(has: fn(Gaps) -> Bool) -> Shapes {
  var shapes: Shapes = 0
  for shape, gaps in all_gaps { shapes |= u32(has(gaps)) << shape }
  shapes
}

const shapes_by_removed: List<Shapes> =
  List.filled_by(3, most => shapes_where(gaps => gaps.count() <= most))

// A short word can't lose letters that it doesn't have.
const shapes_by_size: List<Shapes> = List.filled_by(9, size => shapes_where(gaps => {
  (gaps.first == no_gap or gaps.first < size) and (gaps.second == no_gap or gaps.second + 1 < size)
}))

// Two words that share a form can be as much as four edits apart, depending on where their gaps
// are. This returns the shapes that a word's form may have, to be within `limit` of a typed one's.
pub fn partners(typed: Shape, limit: Edits) -> Shapes { all_partners[limit * shape_count + typed] }

const all_partners: List<Shapes> = List.filled_by(3 * shape_count, at => {
  shapes_where(gaps => least_edits(all_gaps[at % shape_count], gaps) <= at / shape_count)
})

// Each gap is an edit, unless one edit makes a gap on each side.
fn least_edits(typed: Gaps, word: Gaps) -> Int {
  in_order = one_edit(typed.first, word.first) + one_edit(typed.second, word.second)
  crossed = one_edit(typed.first, word.second) + one_edit(typed.second, word.first)
  typed.count() + word.count() - max(in_order, crossed)
}

// A replaced letter leaves the same gap in both. After a swap, removing the first of the typed pair
// from both leaves the word's gap one place later.
fn one_edit(typed: Gap, word: Gap) -> Int { Int(word != no_gap and typed <= word <= typed + 1) }
