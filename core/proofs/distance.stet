part of distance

spec fn differ_at_both_ends<Letter: Equal + Exact>(a: [Letter], b: [Letter]) -> Bool {
  a.size == 0 or b.size == 0 or (a[0] != b[0] and a[a.size - 1] != b[b.size - 1])
}

pub proof fn only_equals_need_no_edits<Letter: Equal + Exact>(a: [Letter], b: [Letter]) {
  decreases a.size
  claim (distance(a, b) == 0) == (a == b)

  if a.size > 0 and b.size > 0 { only_equals_need_no_edits(a[1..], b[1..]) }
}

proof fn dropping_a_letter_is_one_edit<Letter: Equal + Exact>(a: [Letter], b: [Letter]) {
  decreases a.size + b.size
  claim if a.size > 0 { distance(a[1..], b) <= distance(a, b) + 1 }
  claim if b.size > 0 { distance(a, b[1..]) <= distance(a, b) + 1 }
  claim if a.size > 0 and b.size > 0 { distance(a[1..], b[1..]) <= distance(a, b) }

  if a.size > 0 and b.size > 0 {
    dropping_a_letter_is_one_edit(a[1..], b)
    dropping_a_letter_is_one_edit(a, b[1..])
  }
}

proof fn shared_start_is_free<Letter: Equal + Exact>(a: [Letter], b: [Letter], count: Int) {
  require 0 <= count <= min(a.size, b.size), every at in 0..count { a[at] == b[at] }
  decreases count
  claim distance(a[count..], b[count..]) == distance(a, b)

  if count > 0 {
    shared_start_is_free(a, b, count - 1)
    dropping_a_letter_is_one_edit(a[count - 1..], b[count - 1..])
  }
}

proof fn shared_last_letter_is_free<Letter: Equal + Exact>(a: [Letter], b: [Letter]) {
  require a.size > 0 and b.size > 0 and a[a.size - 1] == b[b.size - 1]
  decreases a.size + b.size
  claim distance(a[..a.size - 1], b[..b.size - 1]) == distance(a, b)

  if a.size > 1 { shared_last_letter_is_free(a[1..], b) }
  if b.size > 1 { shared_last_letter_is_free(a, b[1..]) }
  if a.size > 1 and b.size > 1 { shared_last_letter_is_free(a[1..], b[1..]) }
  if a.size > 2 and b.size > 2 { shared_last_letter_is_free(a[2..], b[2..]) }
}

proof fn shared_end_is_free<Letter: Equal + Exact>(a: [Letter], b: [Letter], count: Int) {
  require 0 <= count <= min(a.size, b.size), a[a.size - count..] == b[b.size - count..]
  decreases count
  claim distance(a[..a.size - count], b[..b.size - count]) == distance(a, b)

  if count > 0 {
    shared_end_is_free(a, b, count - 1)
    shared_last_letter_is_free(a[..a.size - count + 1], b[..b.size - count + 1])
  }
}

proof fn one_edit_covers_both_ends<Letter: Equal + Exact>(a: [Letter], b: [Letter]) {
  require differ_at_both_ends(a, b)
  claim (distance(a, b) <= 1)
    == ((a.size <= 1 and b.size <= 1) or (a.size == 2 == b.size and a[0] == b[1] and a[1] == b[0]))

  if a.size > 0 and b.size > 0 { only_equals_need_no_edits(a[1..], b[1..]) }
}

// The edits that are left once `i` letters of `a` and `j` of `b` are passed. Either may be past the
// end, as it is in a padded row.
pub spec fn edits_after(a: [Char], b: [Char], i: Int, j: Int) -> Int {
  opaque

  claim result >= 0
  claim if i == 0 and j == 0 { result == distance(a, b) }
  claim if i >= a.size and j >= b.size { result == 0 }

  distance(after(a, i), after(b, j))
}

pub spec fn after(letters: [Char], count: Int) -> [Char] {
  letters[min(max(count, 0), letters.size)..]
}

pub spec fn is_swap_at(a: [Char], b: [Char], i: Int, j: Int) -> Bool {
  a.get(i) == b.get(j + 1) and a.get(i + 1) == b.get(j)
}

// Passing a letter of each never adds to the edits, and saves none if they agree.
pub proof fn pass_a_pair(a: [Char], b: [Char], i: Int, j: Int) {
  require i >= 0 and j >= 0
  claim edits_after(a, b, i + 1, j + 1) <= edits_after(a, b, i, j)
  claim if a.get(i) == b.get(j) { edits_after(a, b, i + 1, j + 1) == edits_after(a, b, i, j) }

  dropping_a_letter_is_one_edit(after(a, i), after(b, j))
}

pub proof fn pass_pairs(a: [Char], b: [Char], i: Int, j: Int, count: Int) {
  require i >= 0 and j >= 0 and count >= 0
  decreases count
  claim edits_after(a, b, i + count, j + count) <= edits_after(a, b, i, j)
  claim if every at in j..j + count { b.get(at) == a.get(at + i - j) } {
    edits_after(a, b, i + count, j + count) == edits_after(a, b, i, j)
  }

  if count > 0 {
    pass_pairs(a, b, i, j, count - 1)
    pass_a_pair(a, b, i + count - 1, j + count - 1)
  }
}

// Where the next letters differ, the best way on begins with one of the four edits.
pub proof fn pass_an_edit(a: [Char], b: [Char], i: Int, j: Int) {
  spec replacing = edits_after(a, b, i + 1, j + 1)
  spec best = min(
    if is_swap_at(a, b, i, j) { edits_after(a, b, i + 2, j + 2) } else { replacing },
    min(edits_after(a, b, i + 1, j), edits_after(a, b, i, j + 1)),
  )

  require i >= 0 and j >= 0 and a.get(i) != b.get(j)

  claim edits_after(a, b, i, j) == best + 1

  pass_a_pair(a, b, i + 1, j + 1)
}

// That edit is of real letters, and not of the padding.
pub proof fn pass_an_edit_of_letters(a: [Char], b: [Char], i: Int, j: Int) {
  spec left = edits_after(a, b, i, j) - 1
  spec both = if is_swap_at(a, b, i, j) { 2 } else { 1 }

  require i >= 0 and j >= 0 and a.get(i) != b.get(j)

  claim (i < a.size and edits_after(a, b, i + 1, j) == left)
    or (j < b.size and edits_after(a, b, i, j + 1) == left)
    or (i < a.size and j < b.size and edits_after(a, b, i + both, j + both) == left)

  pass_an_edit(a, b, i, j)
}

// The distance only depends on which letters of one row are equal to which of the other.
pub proof fn renaming_keeps_distance(a: [Char], b: [Char], new_a: [u8], new_b: [u8]) {
  require a.size == new_a.size and b.size == new_b.size
  require every i in 0..a.size {
    every j in 0..b.size { (a[i] == b[j]) == (new_a[i] == new_b[j]) }
  }

  decreases a.size + b.size
  claim distance(new_a, new_b) == distance(a, b)

  if a.size > 0 and b.size > 0 {
    renaming_keeps_distance(a[1..], b[1..], new_a[1..], new_b[1..])
    renaming_keeps_distance(a[1..], b, new_a[1..], new_b)
    renaming_keeps_distance(a, b[1..], new_a, new_b[1..])
    if a.size > 1 and b.size > 1 {
      renaming_keeps_distance(a[2..], b[2..], new_a[2..], new_b[2..])
    }
  }
}
