part of words

spec fn has_id(order: [Place], id: Int) -> Bool {
  any place in order { place.1 == id }
}

spec fn has_each_id(order: [Place], count: Int) -> Bool {
  order.size == count
    and order.all_distinct(place => place.1)
    and (every place in order { place.1 < count })
    and every id in 0..count { has_id(order, id) }
}

proof fn sorting_keeps_each_id(before: [Place], after: [Place], start: Int, end: Int) {
  require 0 <= start <= end <= after.size and has_each_id(before, after.size)
  require after[..start] == before[..start] and after[end..] == before[end..]
  require is_permutation(after[start..end], before[start..end])
  claim has_each_id(after, after.size)

  prove after == before[..start] + after[start..end] + before[end..]
  prove before == before[..start] + before[start..end] + before[end..]
  prove is_permutation(after, before)

  permutation_has_same_items(after, before)
  permutation_distinct(after, before, place => place.1)
}
