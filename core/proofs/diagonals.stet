part of diagonals

// `count_edits`, with each reach as the number of letters that it passes.
spec fn count_by_positions(agree: Agreement) -> Int {
  exact = run_end(0, agree.level)

  level = run_end(edit_end(exact, agree.behind1, agree.ahead1), agree.level)
  ahead = run_end(exact, agree.ahead1)
  behind = run_end(exact + 1, agree.behind1)

  level_from = max(edit_end(level, agree.behind1, agree.ahead1), max(behind, ahead + 1))
  ahead_from = max(edit_end(ahead, agree.level, agree.ahead2), level)
  behind_from = max(edit_end(behind, agree.behind2, agree.level), level + 1)
  ends_with_two = run_end(level_from, agree.level) == 16
    or run_end(ahead_from, agree.ahead1) == 16
    or run_end(behind_from, agree.behind1) == 16
    or run_end(ahead, agree.ahead2) == 16
    or run_end(behind + 1, agree.behind2) == 16

  if exact == 16 { return 0 }
  if level == 16 or ahead == 16 or behind == 16 { return 1 }
  if ends_with_two { 2 } else { 3 }
}

spec fn run_end(from: Int, mask: u16) -> Int {
  opaque

  claim 0 <= result <= 16 and (from <= result or from > 16)

  if 0 <= from < 16 { min(from + (~(mask >> from)).trailing_zeros(), 16) } else { 16 }
}

spec fn edit_end(from: Int, behind: u16, ahead: u16) -> Int {
  opaque

  claim from < result <= from + 2

  if has_bit(ahead, from) and has_bit(behind, from + 1) { from + 2 } else { from + 1 }
}

spec fn reach_of(position: Int) -> u16 {
  opaque

  if 0 <= position < 16 { (u16(1) <<% position) -% 1 } else { 0xffff }
}

proof fn slide_by_position(from: Int, mask: u16) {
  spec end = run_end(from, mask)

  require 0 <= from <= 18

  claim slide(reach_of(from), mask) == reach_of(end)
}

proof fn edit_by_position(from: Int, behind: u16, ahead: u16) {
  spec end = edit_end(from, behind, ahead)

  require 0 <= from <= 16

  claim pass_one(reach_of(from)) == reach_of(from + 1)
  claim replace_or_swap(reach_of(from), behind, ahead) == reach_of(end)
}

proof fn further_by_position(a: Int, b: Int) {
  require 0 <= a <= 18 and 0 <= b <= 18
  claim reach_of(a) | reach_of(b) == reach_of(max(a, b))
}

proof fn ends_by_position(end: Int) {
  require 0 <= end <= 16
  claim falls_short(reach_of(end)) == Int(end < 16) and reach_of(0) == 0
}

proof fn reaches_are_positions(agree: Agreement) {
  claim count_edits(agree) == count_by_positions(agree)

  slide_by_position(0, agree.level)
  exact = run_end(0, agree.level)
  ends_by_position(exact)

  edit_by_position(exact, agree.behind1, agree.ahead1)
  edited = edit_end(exact, agree.behind1, agree.ahead1)
  slide_by_position(edited, agree.level)
  slide_by_position(exact, agree.ahead1)
  slide_by_position(exact + 1, agree.behind1)
  level = run_end(edited, agree.level)
  ahead = run_end(exact, agree.ahead1)
  behind = run_end(exact + 1, agree.behind1)
  further_by_position(level, ahead)
  further_by_position(max(level, ahead), behind)
  ends_by_position(max(max(level, ahead), behind))

  edit_by_position(level, agree.behind1, agree.ahead1)
  edit_by_position(ahead, agree.level, agree.ahead2)
  edit_by_position(behind, agree.behind2, agree.level)
  level_edited = edit_end(level, agree.behind1, agree.ahead1)
  further_by_position(level_edited, behind)
  further_by_position(max(level_edited, behind), ahead + 1)
  further_by_position(edit_end(ahead, agree.level, agree.ahead2), level)
  further_by_position(edit_end(behind, agree.behind2, agree.level), level + 1)
  level_from = max(level_edited, max(behind, ahead + 1))
  ahead_from = max(edit_end(ahead, agree.level, agree.ahead2), level)
  behind_from = max(edit_end(behind, agree.behind2, agree.level), level + 1)
  slide_by_position(level_from, agree.level)
  slide_by_position(ahead_from, agree.ahead1)
  slide_by_position(behind_from, agree.behind1)
  slide_by_position(ahead, agree.ahead2)
  slide_by_position(behind + 1, agree.behind2)

  further_by_position(run_end(level_from, agree.level), run_end(ahead_from, agree.ahead1))
  of_two = max(run_end(level_from, agree.level), run_end(ahead_from, agree.ahead1))
  further_by_position(of_two, run_end(behind_from, agree.behind1))
  of_three = max(of_two, run_end(behind_from, agree.behind1))
  further_by_position(of_three, run_end(ahead, agree.ahead2))
  of_four = max(of_three, run_end(ahead, agree.ahead2))
  further_by_position(of_four, run_end(behind + 1, agree.behind2))
  ends_by_position(max(of_four, run_end(behind + 1, agree.behind2)))
  unfold count_edits
}

proof fn run_has_its_bits(from: Int, mask: u16) {
  spec end = run_end(from, mask)

  require 0 <= from < 16

  claim from <= end <= 16 and not has_bit(mask, end) by bits
  claim every at in 0..16 {
    if from <= at < end { has_bit(mask, at) }
  } by bits
}

// A slide stops at letters that differ. It adds no edits, and on exact masks it saves none.
proof fn slide_is_free(from: Int, mask: u16, d: Int, typed: [Char], word: [Char], is_exact: Bool) {
  spec end = run_end(from, mask)
  spec before = edits_after(typed, word, from + d, from)
  spec left = edits_after(typed, word, end + d, end)

  require 0 <= from <= 16 and from + d >= 0 and is_diagonal(mask, d, typed, word, is_exact)

  claim from <= end <= 16 and left <= before and (left == before or not is_exact)
  claim end == 16 or (typed.get(end + d) != word.get(end) and left > 0)

  if from < 16 {
    run_has_its_bits(from, mask)
    pass_pairs(typed, word, from + d, from, end - from)
    if end < 16 { pass_an_edit(typed, word, end + d, end) }
  }
}

// One of the three diagonals goes on from letters that differ, with one edit fewer. A swap of the
// last letter isn't seen, but replacing that letter reaches the end too.
proof fn edit_costs_one(
  at: Int,
  behind: u16,
  ahead: u16,
  d: Int,
  typed: [Char],
  word: [Char],
  is_exact: Bool,
) {
  spec end = edit_end(at, behind, ahead)
  spec before = edits_after(typed, word, at + d, at)
  spec left = min(
    edits_after(typed, word, end + d, end),
    min(edits_after(typed, word, at + d + 1, at), edits_after(typed, word, at + d, at + 1)),
  )

  require 0 <= at < 16 and at + d >= 0 and typed.get(at + d) != word.get(at)
  require is_diagonal(behind, d - 1, typed, word, is_exact)
  require is_diagonal(ahead, d + 1, typed, word, is_exact)

  claim at < end <= 16 and (end == 16 or left < before)
  claim if is_exact { before <= left + 1 }

  pass_an_edit(typed, word, at + d, at)
  pass_a_pair(typed, word, at + d + 1, at + 1)
}

proof fn further_is_no_worse(a: Int, b: Int, d: Int, typed: [Char], word: [Char]) {
  require min(a, b) >= max(0, -d)
  claim edits_after(typed, word, max(a, b) + d, max(a, b))
    == min(edits_after(typed, word, a + d, a), edits_after(typed, word, b + d, b))

  pass_pairs(typed, word, min(a, b) + d, min(a, b), max(a, b) - min(a, b))
}

proof fn positions_count_right(agree: Agreement, typed: [Char], word: [Char], is_exact: Bool) {
  require agree.compares(typed, word, is_exact)
  claim count_by_positions(agree) <= distance(typed, word)
  claim if is_exact and typed.size <= 14 and word.size <= 16 {
    count_by_positions(agree) == min(distance(typed, word), 3)
  }

  slide_is_free(0, agree.level, 0, typed, word, is_exact)
  exact = run_end(0, agree.level)
  if exact == 16 { return }

  edit_costs_one(exact, agree.behind1, agree.ahead1, 0, typed, word, is_exact)
  edited = edit_end(exact, agree.behind1, agree.ahead1)
  slide_is_free(edited, agree.level, 0, typed, word, is_exact)
  slide_is_free(exact, agree.ahead1, 1, typed, word, is_exact)
  slide_is_free(exact + 1, agree.behind1, -1, typed, word, is_exact)
  level = run_end(edited, agree.level)
  ahead = run_end(exact, agree.ahead1)
  behind = run_end(exact + 1, agree.behind1)
  if level == 16 or ahead == 16 or behind == 16 { return }

  edit_costs_one(level, agree.behind1, agree.ahead1, 0, typed, word, is_exact)
  edit_costs_one(ahead, agree.level, agree.ahead2, 1, typed, word, is_exact)
  edit_costs_one(behind, agree.behind2, agree.level, -1, typed, word, is_exact)
  level_from = max(edit_end(level, agree.behind1, agree.ahead1), max(behind, ahead + 1))
  ahead_from = max(edit_end(ahead, agree.level, agree.ahead2), level)
  behind_from = max(edit_end(behind, agree.behind2, agree.level), level + 1)
  further_is_no_worse(behind, ahead + 1, 0, typed, word)
  further_is_no_worse(
    edit_end(level, agree.behind1, agree.ahead1),
    max(behind, ahead + 1),
    0,
    typed,
    word,
  )
  further_is_no_worse(edit_end(ahead, agree.level, agree.ahead2), level, 1, typed, word)
  further_is_no_worse(edit_end(behind, agree.behind2, agree.level), level + 1, -1, typed, word)
  slide_is_free(level_from, agree.level, 0, typed, word, is_exact)
  slide_is_free(ahead_from, agree.ahead1, 1, typed, word, is_exact)
  slide_is_free(behind_from, agree.behind1, -1, typed, word, is_exact)
  slide_is_free(ahead, agree.ahead2, 2, typed, word, is_exact)
  slide_is_free(behind + 1, agree.behind2, -2, typed, word, is_exact)
}
