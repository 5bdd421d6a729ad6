// Keeps a vocabulary's words in groups, each of which has one opening.

import parallel
import sorted/numbers
import ./diagonals { Agreement }
import ./distance { Edits, after, distance, edits_after, edits_between, pass_pairs }
import ./form_table { Group }
import ./forms { Opening }
import ./reading { Head, Reading, is_head_of, is_opening_of }
import ./runs { run_end }
import ./word_list { Place, Record, WordList }
import ./word_table { max_words }

part matching, proofs/words

// `word` is written as it was in the vocabulary.
pub data Match { word: Str, edits: Edits }

// `group_ends` has a bit for each word, which is set for the last of a group. `crowd_starts` has
// one that is set for the first of a crowd, or is empty if there are none.
//
// Slicing a text reads it, to see that no character is cut. The `where` does that once, which saves
// a cache miss for each match.
pub type Words {
  pub readonly list: WordList,
  group_ends: List<u8>,
  crowd_starts: List<u8>,
  pub readonly groups: ProofOnly<List<Group>>,
} where every id in 0..list.records.size { has_text(list.all_text, list.records[id]) }
  claim @list.words.size <= max_words
  claim @crowd_starts.is_empty() or @list.words.size <= 8 * @crowd_starts.size
  claim @list.words.is_empty() or is_marked(@group_ends, @list.words.size - 1)
  claim every id in 0..@list.words.size {
    is_grouped(id, @list, @groups, @group_ends, @crowd_starts)
  }

fn has_text(all_text: Str, record: Record) -> Bool {
  record.is_spilled()
    or (record.end() <= all_text.size
      and all_text.is_boundary(record.start())
      and all_text.is_boundary(record.end()))
}

// More words than this with one opening are a *crowd*, which would take too long to go through. Its
// words are grouped by their next eight letters, and a search that finds the crowd goes on to
// those. Dropping the first eight letters of two words never adds to their distance, so nothing is
// missed.
const max_group_size = 256

// Puts the words with one opening side by side, and returns the new id for each old one.
pub fn sort(edit list: WordList) -> List<u32> {
  proved require list.words.size <= max_words

  // No word is lost, and none is made up.
  claim result.size == list.words.size == old list.words.size
  claim every old_id, id in result {
    id < result.size and list.words[id] == (old list.words)[old_id]
  }

  claim every id in 0..result.size {
    any new_id in result { new_id == id }
  }

  claim never panics

  order = sorted_order(list)
  list.reorder(order)
  var new_ids = List.filled(order.size, u32(0))
  for id, (_, old_id) in order {
    invariant every place in order[..id] {
      new_ids[place.1] < id and order[new_ids[place.1]].1 == place.1
    }

    new_ids[old_id] = u32(id)
  }

  new_ids
}

// An opening's codes are a smaller number the fewer letters it has. So the short words, which are
// most of what searches find, end up together and tend to stay in the cache.
fn sorted_order(list: WordList) -> List<Place> {
  proved require list.words.size <= max_words
  claim has_each_id(result, list.words.size)
  claim never panics

  var order = List.filled_by(list.records.size, id => (list.records[id].head.load_le64(0), u32(id)))
  parallel.sort_by_int(edit order, ((codes, _)) => Int.wrap(codes ^ (1 << 63)))

  var first: Size = 0
  while first < order.size {
    end = run_end(first, order.size, at => order[at].0 == order[first].0)
    if end - first > max_group_size {
      spec before = order
      order[first..end].sort_by(((_, id)) => {
        (list.opening(id).second_bytes, list.records[id].head.load_le64(8))
      })

      proof sorting_keeps_each_id(before, order, first, end)
    }

    first = end
  }

  order
}

// Makes a group of each run of words with one opening. Also returns what to file.
pub fn group(take list: WordList) -> (Words, List<Group>) {
  proved require list.words.size <= max_words
  claim identical(result.0.list, list) and result.0.groups == result.1
  claim every its in result.1 { its.id < list.words.size }
  claim result.1.size <= 2 * list.words.size
  claim never panics

  count = list.records.size
  var groups = List<Group>()
  var group_ends = List.filled(count.ceil_div(8), u8(0))
  var crowd_starts = List.filled(count.ceil_div(8), u8(0)), has_crowds = false
  var first: Size = 0
  while first < count {
    invariant groups.size <= 2 * first
    invariant has_crowds or ends_at(crowd_starts, 0)
    invariant every id in 0..first { is_grouped(id, list, groups, group_ends, crowd_starts) }

    opening = list.opening(first)
    end = opening_end(list, first, opening)
    groups.push(Group { opening, id: u32(first) })
    if end - first > max_group_size {
      has_crowds = true
      set_bit(edit crowd_starts, first)
      group_crowd(list.records, u32(first), end, edit groups, edit group_ends)
    } else {
      end_group(edit group_ends, first, end)
    }

    first = end
  }

  if not has_crowds { crowd_starts = [] }
  (Words { list, group_ends, crowd_starts, groups: proof_only(groups) }, groups)
}

inline fn opening_end(list: WordList, first: Size, opening: Opening) -> Size {
  claim first < result <= list.words.size
  claim every id in first + 1..result { is_opening_of(opening, list.bare(id)) }

  run_end(first, list.records.size, id => list.opening(id) == opening)
}

fn group_crowd(
  records: [Record],
  crowd: u32,
  crowd_end: Size,
  edit groups: List<Group>,
  edit group_ends: [u8],
) {
  proved require crowd < crowd_end <= records.size and ends_at(group_ends, crowd)
  claim ends_at(group_ends, crowd_end) and keeps_groups(old group_ends, group_ends, crowd)
  claim adds_groups(old groups, groups, crowd_end)
  claim every id in crowd..crowd_end {
    is_in_crowd(id, records[id].head, crowd, groups, group_ends)
  }

  claim groups.size <= old groups.size + crowd_end - crowd

  var first: Size = crowd
  while first < crowd_end {
    opening = opening_in_crowd(records[first].head, crowd)
    end = run_end(first, crowd_end, id => opening_in_crowd(records[id].head, crowd) == opening)
    groups.push(Group { opening, id: u32(first) })
    end_group(edit group_ends, first, end)
    first = end
  }
}

inline fn end_group(edit group_ends: [u8], _first: Size, end: Size) {
  proved require _first < end and ends_at(group_ends, _first)
  claim ends_at(group_ends, end) and keeps_groups(old group_ends, group_ends, _first)
  claim every id in _first..end { is_in_group(id, _first, group_ends) }

  set_bit(edit group_ends, end - 1)
}

// The second bytes keep different crowds apart. They're all alike, so every form has the same ones.
pub fn opening_in_crowd(head: Head, crowd: u32) -> Opening {
  Opening { codes: head.load_le64(8), second_bytes: u64(crowd % 255 + 1) * 0x0101_0101_0101_0101 }
}

pub fn Words.has_crowds(self) -> Bool { not @crowd_starts.is_empty() }

pub fn Words.is_crowd(self, group: u32) -> Bool {
  claim result == @starts_a_crowd(group)

  get_bit(@crowd_starts, group)
}

fn set_bit(edit bitmap: [u8], at: Size) {
  claim every other: Size {
    is_marked(bitmap, other) == (other == at or is_marked(old bitmap, other))
  }

  bitmap[at / 8] |= u8(1) << (at % 8)
}

fn get_bit(bitmap: [u8], at: Size) -> Bool {
  claim result == is_marked(bitmap, at)

  (bitmap[at / 8] >> (at % 8)) & 1 == 1
}

// Given the first word of some groups, adds their others, and starts to load those into the cache.
pub inline fn Words.add_rest_of_groups(self, edit ids: List<u32>) {
  proved require @are_ids(ids)
  claim @are_ids(ids)
  claim every id in 0..@count() {
    if @is_in_a_group(id, old ids) { ids.has(u32(id)) }
  }

  for at in 0..ids.size { @add_rest_of_group(ids[at], edit ids) }
}

inline fn Words.add_rest_of_group(self, group: u32, edit ids: List<u32>) {
  proved require @are_ids(ids) and ids.has(group)
  claim @are_ids(ids) and (old ids).is_prefix_of(ids)
  claim every id in 0..@count() {
    if is_in_group(id, group, @group_ends) { ids.has(u32(id)) }
  }

  var last: Size = group
  while not get_bit(@group_ends, last) {
    invariant group <= last < @count() and @are_ids(ids) and (old ids).is_prefix_of(ids)
    invariant every id in group..last + 1 { ids.has(u32(id)) }

    last += 1
    @list.records.prefetch(last)
    ids.push(u32(last))
  }
}

pub inline fn Words.prefetch(self, id: u32) { @list.records.prefetch(id) }

pub fn Words.count(self) -> Size { @list.records.size }
