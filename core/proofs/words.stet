part of words

spec fn has_id(order: [Place], id: Int) -> Bool {
  any place in order { place.1 == id }
}

spec fn has_each_id(order: [Place], count: Int) -> Bool {
  order.size == count
    and order.all_distinct(place => place.1)
    and (every place in order { place.1 < count })
    and every id in 0..count { has_id(order, id) }
}

proof fn sorting_keeps_each_id(before: [Place], after: [Place], start: Int, end: Int) {
  require 0 <= start <= end <= after.size and has_each_id(before, after.size)
  require after[..start] == before[..start] and after[end..] == before[end..]
  require is_permutation(after[start..end], before[start..end])
  claim has_each_id(after, after.size)
}

spec fn is_marked(bitmap: [u8], at: Int) -> Bool {
  opaque

  claim if result { 0 <= at < 8 * bitmap.size }

  0 <= at < 8 * bitmap.size and (bitmap[at / 8] >> (at % 8)) & 1 == 1
}

// The last mark is just before `end`.
spec fn ends_at(bitmap: [u8], end: Int) -> Bool {
  (end == 0 or is_marked(bitmap, end - 1))
    and every at: Size { at < end or not is_marked(bitmap, at) }
}

spec fn is_in_group(id: Int, group: Int, group_ends: [u8]) -> Bool {
  opaque

  group <= id and every at in group..id { not is_marked(group_ends, at) }
}

// The first `count` words are still in their groups.
spec fn keeps_groups(before: [u8], now: [u8], count: Int) -> Bool {
  every id in 0..count {
    every group: u32 {
      if is_in_group(id, group, before) { is_in_group(id, group, now) }
    }
  }
}

spec fn adds_groups(before: [Group], now: [Group], end: Int) -> Bool {
  before.size <= now.size
    and (every at, group in before { now[at] == group })
    and every at in before.size..now.size { now[at].id < end }
}

spec fn is_in_crowd(id: Int, head: Head, crowd: u32, groups: [Group], group_ends: [u8]) -> Bool {
  any group in groups {
    group.opening == opening_in_crowd(head, crowd) and is_in_group(id, group.id, group_ends)
  }
}

// A group has the word's opening. The word is in that group, or if it's a crowd, in one of its
// groups.
spec fn is_grouped(
  id: Int,
  list: WordList,
  groups: [Group],
  group_ends: [u8],
  crowd_starts: [u8],
) -> Bool {
  opaque

  require 0 <= id < list.words.size

  any group in groups {
    is_opening_of(group.opening, list.bare(id))
      and (is_in_group(id, group.id, group_ends)
        or (is_marked(crowd_starts, group.id)
          and is_in_crowd(id, list.records[id].head, group.id, groups, group_ends)))
  }
}

pub spec fn Words.are_ids(self, ids: [u32]) -> Bool {
  every id in ids { id < @count() }
}

pub spec fn Words.starts_a_crowd(self, group: u32) -> Bool {
  claim if result { @has_crowds() }

  is_marked(@crowd_starts, group)
}

pub spec fn Words.is_in_a_group(self, id: Int, groups: [u32]) -> Bool {
  any group in groups { is_in_group(id, group, @group_ends) }
}

// `ids` has each group that a search with this opening has to find.
pub spec fn Words.are_found(self, opening: Opening, limit: Edits, ids: [u32]) -> Bool {
  every group in @groups {
    if opening.finds(group.opening, limit) { ids.has(group.id) }
  }
}

pub spec fn Words.edits_to(self, id: Int, typed: Reading) -> Int {
  require 0 <= id < @count()

  distance(typed.bare(), @list.bare(id))
}

// `ids` has every word within the limit, and perhaps others.
pub spec fn Words.are_candidates(self, ids: [u32], typed: Reading, limit: Edits) -> Bool {
  @are_ids(ids) and every id in 0..@count() {
    if @edits_to(id, typed) <= limit { ids.has(u32(id)) }
  }
}

// Dropping the first eight letters of two words never adds to their distance.
proof fn close_word_is_found_in_crowd(
  typed: Head,
  word: Head,
  a: [Char],
  b: [Char],
  crowd: u32,
  limit: Edits,
) {
  spec tried = opening_in_crowd(typed, crowd)
  spec filed = opening_in_crowd(word, crowd)

  require is_head_of(typed, a) and is_head_of(word, b) and distance(a, b) <= limit

  claim tried.finds(filed, limit)

  pass_pairs(a, b, 0, 0, 8)
  forms.load_keeps_bytes(word, 8)
  prove every at in 0..8 {
    forms.byte_of(tried.codes, at) == reading.code_at(after(a, 8), at)
  }

  prove every at in 0..8 {
    forms.byte_of(filed.codes, at) == reading.code_at(after(b, 8), at)
  }

  repeated_bytes_are_alike(u8(crowd % 255 + 1))
  forms.close_words_share_a_hash(tried, filed, after(a, 8), after(b, 8), limit)
}

proof fn repeated_bytes_are_alike(byte: u8) {
  claim every at in 0..8 { forms.byte_of(u64(byte) * 0x0101_0101_0101_0101, at) == byte }
}

// A search that goes on into each crowd that it finds has the group of every word within the limit.
pub proof fn close_words_are_in_the_groups(
  kept: Words,
  typed: Reading,
  limit: Edits,
  outer: [u32],
  ids: [u32],
) {
  require kept.are_found(typed.opening(), limit, outer) and every group in outer { ids.has(group) }
  require every crowd in outer {
    if kept.starts_a_crowd(crowd) {
      kept.are_found(opening_in_crowd(typed.head(), crowd), limit, ids)
    }
  }

  claim every id in 0..kept.count() {
    if kept.edits_to(id, typed) <= limit { kept.is_in_a_group(id, ids) }
  } by {
    (head, word) = (kept.list.records[id].head, kept.list.bare(id))
    prove every opening: Opening {
      if is_opening_of(opening, word) { typed.opening().finds(opening, limit) }
    } by {
      reading.close_word_is_found(typed.opening(), opening, typed.bare(), word, limit)
    }

    prove every crowd: u32 {
      opening_in_crowd(typed.head(), crowd).finds(opening_in_crowd(head, crowd), limit)
    } by {
      close_word_is_found_in_crowd(typed.head(), head, typed.bare(), word, crowd, limit)
    }

    unfold is_grouped(id, kept.list, kept.groups, kept.group_ends, kept.crowd_starts)
  }
}

spec fn Words.agreement(self, id: Int, typed: Reading) -> Agreement {
  opaque

  require 0 <= id < @count()

  typed.agreement_with(@list.records[id].head)
}

spec fn counted(agree: Agreement) -> Int {
  opaque

  claim 0 <= result <= 3

  diagonals.count_edits(agree)
}

proof fn head_measures_its_word(kept: Words, id: Int, typed: Reading) {
  spec by_head = counted(kept.agreement(id, typed))

  require 0 <= id < kept.count()

  claim by_head <= kept.edits_to(id, typed)
  claim if typed.is_measured_by_head() and not kept.list.records[id].is_spilled() {
    by_head == min(kept.edits_to(id, typed), 3)
  }

  reading.head_counts_right(typed, kept.list.records[id].head, kept.list.bare(id))
}

// `kept` has just the words whose edits are within the limit, each with its edits.
spec fn are_kept(
  kept: [Measured],
  all: [Measured],
  edits: [u16; batch_size],
  limit: Edits,
) -> Bool {
  require all.size <= batch_size

  (every word in kept {
    edits_of(word) <= limit
      and any at, its in all { id_of(word) == id_of(its) and edits_of(word) == edits[at] }
  })
    and every at, its in all {
      edits[at] > limit or any word in kept { id_of(word) == id_of(its) }
    }
}

spec fn Words.is_measured(self, word: Measured, typed: Reading, limit: Edits) -> Bool {
  id_of(word) < @count() and counted(@agreement(id_of(word), typed)) == edits_of(word) <= limit
}

spec fn Words.are_measured(self, close: [Measured], typed: Reading, limit: Edits) -> Bool {
  every word in close { @is_measured(word, typed, limit) }
}

spec fn Words.has_close_heads(
  self,
  close: [Measured],
  ids: [u32],
  typed: Reading,
  limit: Edits,
) -> Bool {
  every id in ids {
    id < @count()
      and (counted(@agreement(id, typed)) > limit or any word in close { id_of(word) == id })
  }
}

// Their heads are all within the limit, and they include every word that is.
spec fn Words.are_close(self, close: [Measured], typed: Reading, limit: Edits) -> Bool {
  @are_measured(close, typed, limit) and every id in 0..@count() {
    @edits_to(id, typed) > limit or any word in close { id_of(word) == id }
  }
}

proof fn no_close_word_is_dropped(
  kept: Words,
  close: [Measured],
  ids: [u32],
  typed: Reading,
  limit: Edits,
) {
  require kept.are_candidates(ids, typed, limit) and kept.are_measured(close, typed, limit)
  require kept.has_close_heads(close, ids, typed, limit)
  claim kept.are_close(close, typed, limit)

  prove every id in 0..kept.count() {
    kept.edits_to(id, typed) > limit or any word in close { id_of(word) == id }
  } by {
    head_measures_its_word(kept, id, typed)
  }
}

spec fn Words.is_hit(self, id: Int, hit: Hit, typed: Reading) -> Bool {
  opaque

  require 0 <= id < @count()

  hit.edits == @edits_to(id, typed)
    and word_list.has_text_at(@list.all_text, hit.start, hit.end, @list.words[id].text)
}

pub spec fn Words.is_match(self, id: Int, text: Str, edits: Int, typed: Reading) -> Bool {
  0 <= id < @count() and text == @list.words[id].text and edits == @edits_to(id, typed)
}

// They're the words within the limit and no others, closest first.
pub spec fn Words.are_matches(self, matches: [Match], typed: Reading, limit: Edits) -> Bool {
  (every found in matches {
    found.edits <= limit and any id in 0..@count() { @is_match(id, found.word, found.edits, typed) }
  })
    and (every id in 0..@count() {
      @edits_to(id, typed) > limit
        or any found in matches { @is_match(id, found.word, found.edits, typed) }
    })
    and every at in 1..matches.size { matches[at - 1].edits <= matches[at].edits }
}
