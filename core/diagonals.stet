// Counts up to two edits between two words with no branch, from masks of where their letters agree.
//
// Diagonal d pairs letter i of the word with letter i + d of what was typed. Both are padded with
// zeros to 16 letters. A *reach* has a bit for each letter of the word that can be passed on a
// diagonal with so many edits, so it's a run of low bits, and `|` takes the further of two.

import ./distance { distance, edits_after, pass_a_pair, pass_an_edit, pass_pairs }

part proofs/diagonals

// Bit i is set if letter i of the word is the typed letter that is that far behind or ahead.
pub data Agreement { behind2: u16, behind1: u16, level: u16, ahead1: u16, ahead2: u16 }

// Every bit that should be set is. Unless `is_exact`, others may be too, since rare letters share
// their codes.
pub spec fn Agreement.compares(self, typed: [Char], word: [Char], is_exact: Bool) -> Bool {
  is_diagonal(@behind2, -2, typed, word, is_exact)
    and is_diagonal(@behind1, -1, typed, word, is_exact)
    and is_diagonal(@level, 0, typed, word, is_exact)
    and is_diagonal(@ahead1, 1, typed, word, is_exact)
    and is_diagonal(@ahead2, 2, typed, word, is_exact)
}

pub spec fn is_diagonal(mask: u16, d: Int, typed: [Char], word: [Char], is_exact: Bool) -> Bool {
  every at in 0..16 {
    if word.get(at) == typed.get(at + d) {
      has_bit(mask, at)
    } else {
      not (is_exact and has_bit(mask, at))
    }
  }
}

// The count is never too high, however long the words are. It's exact if the masks are, and cover
// the word, and cover what was typed with two letters to spare.
pub proof fn count_is_right(agree: Agreement, typed: [Char], word: [Char], is_exact: Bool) {
  require agree.compares(typed, word, is_exact)
  claim count_edits(agree) <= distance(typed, word)
  claim if is_exact and typed.size <= 14 and word.size <= 16 {
    count_edits(agree) == min(distance(typed, word), 3)
  }

  reaches_are_positions(agree)
  positions_count_right(agree, typed, word, is_exact)
}

// Returns 3 for anything over two edits. `count_is_right` has its claims.
pub inline fn count_edits(agree: Agreement) -> u16 {
  claim result <= 3

  exact = slide(0, agree.level)

  level = slide(replace_or_swap(exact, agree.behind1, agree.ahead1), agree.level)
  ahead = slide(exact, agree.ahead1)
  behind = slide(pass_one(exact), agree.behind1)

  level_from = replace_or_swap(level, agree.behind1, agree.ahead1) | behind | pass_one(ahead)
  ahead_from = replace_or_swap(ahead, agree.level, agree.ahead2) | level
  behind_from = replace_or_swap(behind, agree.behind2, agree.level) | pass_one(level)
  with_two = slide(level_from, agree.level)
    | slide(ahead_from, agree.ahead1)
    | slide(behind_from, agree.behind1)
    | slide(ahead, agree.ahead2)
    | slide(pass_one(behind), agree.behind2)

  falls_short(exact) + falls_short(level | ahead | behind) + falls_short(with_two)
}

// Goes on for as long as the letters agree.
inline fn slide(reach: u16, agree: u16) -> u16 {
  passed = reach | agree
  passed & ~(passed +% 1)
}

inline fn pass_one(reach: u16) -> u16 { (reach <<% 1) | 1 }

// Passes the next letter, or the next two if they're swapped.
inline fn replace_or_swap(reach: u16, behind: u16, ahead: u16) -> u16 {
  pass_one(reach | ((reach +% 1) & ahead & (behind >> 1)))
}

inline fn falls_short(reach: u16) -> u16 {
  if ~reach == 0 { 0 } else { 1 }
}
