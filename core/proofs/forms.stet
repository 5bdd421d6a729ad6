part of forms

pub spec fn byte_of(bytes: u64, at: Int) -> u8 {
  opaque

  if 0 <= at < 8 { u8.wrap(bytes >> (8 * at)) } else { 0 }
}

pub proof fn load_keeps_bytes(row: [u8; 16], start: Int) {
  require start == 0 or start == 8
  claim every at in 0..8 { byte_of(row.load_le64(start), at) == row[start + at] }
}

pub proof fn setting_a_byte(bytes: u64, at: Int, byte: u8) {
  require 0 <= at < 8 and byte_of(bytes, at) == 0
  claim every i in 0..8 {
    byte_of(bytes | (u64(byte) << (8 * at)), i) == if i == at { byte } else { byte_of(bytes, i) }
  }
}

pub spec fn has_codes_for(opening: Opening, letter_count: Int) -> Bool {
  every at in 0..min(letter_count, 8) { byte_of(opening.codes, at) != 0 }
}

pub spec fn agree_as_letters(a_bytes: u64, b_bytes: u64, a: [Char], b: [Char]) -> Bool {
  every i in 0..8 {
    every j in 0..8 {
      a.get(i) != b.get(j) or byte_of(a_bytes, i) == byte_of(b_bytes, j)
    }
  }
}

// Where a form's letter is in its word.
spec fn Gaps.source(self, at: Int) -> Int { at + Int(at >= @first) + Int(at >= @second) }

spec fn Gaps.fit(self, letter_count: Int) -> Bool {
  @first <= @second
    and (@first == no_gap or @first < letter_count)
    and (@second == no_gap or @second + 1 < letter_count)
}

spec fn forms_agree(a: [Char], b: [Char], typed: Gaps, word: Gaps, count: Int) -> Bool {
  every at in 0..count { a.get(typed.source(at)) == b.get(word.source(at)) }
}

spec fn cost_at_most(typed: Gaps, word: Gaps, edits: Int) -> Bool {
  opaque

  claim if result { typed.count() <= edits and word.count() <= edits }

  typed.count() <= edits and word.count() <= edits and least_edits(typed, word) <= edits
}

spec fn share_a_form(a: [Char], b: [Char], typed: Gaps, word: Gaps, limit: Int) -> Bool {
  opaque

  typed.fit(a.size)
    and word.fit(b.size)
    and cost_at_most(typed, word, limit)
    and forms_agree(a, b, typed, word, hashed_letters)
}

spec fn have_a_form_in_common(a: [Char], b: [Char], limit: Int) -> Bool {
  any typed: Gaps {
    any word: Gaps { share_a_form(a, b, typed, word, limit) }
  }
}

// No gap is after this many of the form's letters.
spec fn Gaps.end_by(self, count: Int) -> Bool {
  (@first == no_gap or @first <= count) and (@second == no_gap or @second <= count)
}

spec fn Gaps.adding(self, gap: Gap) -> Gaps {
  if @first == no_gap {
    Gaps { first: gap, second: no_gap }
  } else {
    Gaps { first: @first, second: gap }
  }
}

// The two forms agree in their first `kept` letters, by gaps that took `used` edits, and the rest
// of the words take no more than the limit leaves.
spec fn are_aligned(
  a: [Char],
  b: [Char],
  typed: Gaps,
  word: Gaps,
  kept: Int,
  used: Int,
  limit: Edits,
) -> Bool {
  0 <= kept <= hashed_letters
    and 0 <= used <= limit
    and typed.fit(a.size)
    and typed.end_by(kept)
    and word.fit(b.size)
    and word.end_by(kept)
    and cost_at_most(typed, word, used)
    and forms_agree(a, b, typed, word, kept)
    and (kept == hashed_letters
      or used + edits_after(a, b, kept + typed.count(), kept + word.count()) <= limit)
}

proof fn gaps_of_an_edit(typed: Gaps, word: Gaps, used: Int, gap: Gap) {
  require cost_at_most(typed, word, used) and used <= 1 and gap < no_gap
  require typed.first <= typed.second and word.first <= word.second
  claim cost_at_most(typed.adding(gap), word, used + 1)
  claim cost_at_most(typed, word.adding(gap), used + 1)
  claim cost_at_most(typed.adding(gap), word.adding(gap), used + 1)
  claim cost_at_most(typed.adding(gap), word.adding(gap + 1), used + 1)
}

proof fn align_the_rest(
  a: [Char],
  b: [Char],
  typed: Gaps,
  word: Gaps,
  kept: Int,
  used: Int,
  limit: Edits,
) {
  require are_aligned(a, b, typed, word, kept, used, limit)
  decreases hashed_letters - kept + limit - used
  claim have_a_form_in_common(a, b, limit)

  if kept == hashed_letters { return }

  i = kept + typed.count()
  j = kept + word.count()
  if a.get(i) == b.get(j) {
    pass_a_pair(a, b, i, j)
    align_the_rest(a, b, typed, word, kept + 1, used, limit)
    return
  }

  left = edits_after(a, b, i, j) - 1
  pass_an_edit_of_letters(a, b, i, j)
  gaps_of_an_edit(typed, word, used, kept)
  if i < a.size and edits_after(a, b, i + 1, j) == left {
    align_the_rest(a, b, typed.adding(kept), word, kept, used + 1, limit)
    return
  }

  if j < b.size and edits_after(a, b, i, j + 1) == left {
    align_the_rest(a, b, typed, word.adding(kept), kept, used + 1, limit)
    return
  }

  if is_swap_at(a, b, i, j) {
    align_the_rest(a, b, typed.adding(kept), word.adding(kept + 1), kept + 1, used + 1, limit)
  } else {
    align_the_rest(a, b, typed.adding(kept), word.adding(kept), kept, used + 1, limit)
  }
}

// Where `list_gaps` puts them.
spec fn Gaps.shape(self) -> Int {
  opaque

  require @first <= @second
  claim 0 <= result < shape_count by { cases @second }

  shape_count - (@second + 1) * (@second + 2) / 2 + @second - @first
}

proof fn gaps_are_in_the_tables(gaps: Gaps, size: Int, limit: Edits) {
  require 0 <= size <= 8 and gaps.fit(size) and gaps.count() <= limit
  claim all_gaps[gaps.shape()] == gaps and cuts[gaps.shape()] == gaps.cut()

  claim has_bit(shapes_by_size[size] & shapes_by_removed[limit], gaps.shape())
}

// The build works this out, so a proof can rely on it.
const has_all_partners: Bool = every at in 0..3 * shape_count {
  every filed in 0..shape_count {
    is_partner_if_close(at % shape_count, filed, at / shape_count)
  }
}

fn is_partner_if_close(tried: Shape, filed: Shape, limit: Edits) -> Bool {
  least_edits(all_gaps[tried], all_gaps[filed]) > limit
    or (partners(tried, limit) >> filed) & 1 == 1
}

proof fn close_shapes_are_partners(tried: Shape, filed: Shape, limit: Edits) {
  require least_edits(all_gaps[tried], all_gaps[filed]) <= limit
  claim has_bit(partners(tried, limit), filed)

  at = limit * shape_count + tried
  prove has_all_partners
  prove is_partner_if_close(at % shape_count, filed, at / shape_count)
}

proof fn opening_has_the_shape(opening: Opening, letter_count: Int, gaps: Gaps, limit: Edits) {
  require letter_count >= 0 and has_codes_for(opening, letter_count)
  require gaps.fit(letter_count) and gaps.count() <= limit
  claim has_bit(opening.shapes(limit), gaps.shape())
  claim all_gaps[gaps.shape()] == gaps and cuts[gaps.shape()] == gaps.cut()

  size = (opening.codes.bit_width() + 7) / 8

  gaps_are_in_the_tables(gaps, size, limit)
}

proof fn cut_keeps_the_letter(bytes: u64, gaps: Gaps, at: Int) {
  require gaps.first <= gaps.second and 0 <= at < 8
  claim byte_of(gaps.cut().shorten(bytes), at)
      == if at < hashed_letters { byte_of(bytes, gaps.source(at)) } else { 0 } by {
    cases at
  }
}

proof fn same_bytes_are_equal(a: u64, b: u64) {
  require every at in 0..8 { byte_of(a, at) == byte_of(b, at) }
  claim a == b by bits
}

proof fn equal_forms_have_equal_bytes(
  x: u64,
  y: u64,
  a: [Char],
  b: [Char],
  typed: Gaps,
  word: Gaps,
) {
  require typed.first <= typed.second and word.first <= word.second
  require agree_as_letters(x, y, a, b) and forms_agree(a, b, typed, word, hashed_letters)
  claim typed.cut().shorten(x) == word.cut().shorten(y)

  prove every at in 0..8 {
    byte_of(typed.cut().shorten(x), at) == byte_of(word.cut().shorten(y), at)
  } by {
    cut_keeps_the_letter(x, typed, at)
    cut_keeps_the_letter(y, word, at)
  }

  same_bytes_are_equal(typed.cut().shorten(x), word.cut().shorten(y))
}

proof fn equal_forms_are_found(
  typed: Opening,
  word: Opening,
  a: [Char],
  b: [Char],
  tried: Gaps,
  filed: Gaps,
  limit: Edits,
) {
  require are_openings_of(typed, word, a, b) and share_a_form(a, b, tried, filed, limit)
  claim typed.finds(word, limit)

  opening_has_the_shape(typed, a.size, tried, limit)
  opening_has_the_shape(word, b.size, filed, 2)
  close_shapes_are_partners(tried.shape(), filed.shape(), limit)
  equal_forms_have_equal_bytes(typed.codes, word.codes, a, b, tried, filed)
  equal_forms_have_equal_bytes(typed.second_bytes, word.second_bytes, a, b, tried, filed)

  // Only one of the two may have rare letters, and then its form has lost them.
  prove hash(0) == 0 and tried.cut().shorten(0) == 0 and filed.cut().shorten(0) == 0
  prove typed.finds_by(tried.shape(), word, filed.shape(), limit)
}
