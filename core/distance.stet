// Counts the edits between two rows of letters, up to two, in linear time and with no matrix.
//
// An edit adds, drops or replaces a letter, or swaps two neighbors. No letter is edited twice, so
// this is the "optimal string alignment" distance.

part proofs/distance

pub type Edits = Int where 0 <= it <= 2

// The textbook definition, which every claim about edits goes by.
pub spec fn distance<Letter: Equal + Exact>(a: [Letter], b: [Letter]) -> Int {
  decreases a.size + b.size
  claim a.size - b.size <= result and b.size - a.size <= result
  claim result <= max(a.size, b.size)

  if a.size == 0 or b.size == 0 { return a.size + b.size }
  replacing = distance(a[1..], b[1..]) + Int(a[0] != b[0])
  best = min(replacing, min(distance(a[1..], b), distance(a, b[1..])) + 1)
  can_swap = a.size >= 2 and b.size >= 2 and a[0] == b[1] and a[1] == b[0]
  if can_swap { min(best, distance(a[2..], b[2..]) + 1) } else { best }
}

// Returns none if it takes more than `limit` edits.
pub fn edits_between<Letter: Equal + Plain>(a: [Letter], b: [Letter], limit: Edits) -> Edits? {
  claim if result is some(edits) { edits <= limit and (a.size - b.size).abs() <= limit }
  claim (result == 0) == (a == b)
  claim if distance(a, b) <= limit { result == distance(a, b) } else { result is none }
  claim never allocates

  if (a.size - b.size).abs() > limit { return none }
  (left, right) = differing_parts(a, b)
  if left.is_empty() and right.is_empty() { return 0 }
  if limit >= 1 and is_one_edit(left, right) { return 1 }
  if limit == 2 and is_two_edits(left, right) { return 2 }
  none
}

// Strips what the two have in common at both ends, which never changes their distance.
inline fn differing_parts<Letter: Equal + Plain>(a: [Letter], b: [Letter]) -> ([Letter], [Letter]) {
  claim distance(result.0, result.1) == distance(a, b)
  claim differ_at_both_ends(result.0, result.1)

  head = a.common_prefix(b).size
  tail = a[head..].common_suffix(b[head..]).size
  proof shared_start_is_free(a, b, head)
  proof shared_end_is_free(a[head..], b[head..], tail)
  (a[head..a.size - tail], b[head..b.size - tail])
}

// The arguments come from `differing_parts`, so the edit has to cover all of both.
fn is_one_edit<Letter: Equal + Plain>(a: [Letter], b: [Letter]) -> Bool {
  proved require differ_at_both_ends(a, b)
  claim result == (distance(a, b) <= 1) by { one_edit_covers_both_ends(a, b) }

  (a.size <= 1 and b.size <= 1) or (a.size == 2 and b.size == 2 and starts_with_swap(a, b))
}

// The arguments come from `differing_parts`, so one of the edits has to be at the start.
fn is_two_edits<Letter: Equal + Plain>(a: [Letter], b: [Letter]) -> Bool {
  proved require differ_at_both_ends(a, b) and distance(a, b) >= 2
  claim result == (distance(a, b) == 2)

  if a.is_empty() or b.is_empty() { return a.size + b.size == 2 }
  is_within_one(a[1..], b[1..])
    or is_within_one(a[1..], b)
    or is_within_one(a, b[1..])
    or (starts_with_swap(a, b) and is_within_one(a[2..], b[2..]))
}

fn is_within_one<Letter: Equal + Plain>(a: [Letter], b: [Letter]) -> Bool {
  claim result == (distance(a, b) <= 1)

  if (a.size - b.size).abs() > 1 { return false }
  (left, right) = differing_parts(a, b)
  is_one_edit(left, right)
}

fn starts_with_swap<Letter: Equal + Plain>(a: [Letter], b: [Letter]) -> Bool {
  a.size >= 2 and b.size >= 2 and a[0] == b[1] and a[1] == b[0]
}
