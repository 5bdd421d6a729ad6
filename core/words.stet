// Keeps a vocabulary's words in groups, and measures a typed word against many of them at once.

import parallel
import sorted/numbers
import ./diagonals { Agreement }
import ./distance { Edits, after, distance, edits_after, edits_between, pass_pairs }
import ./form_table { Group }
import ./forms { Opening }
import ./reading { Head, Reading, is_head_of, is_opening_of }
import ./runs { run_end }
import ./word_list { Place, Record, WordList }
import ./word_table { max_words }

part proofs/words

// `word` is written as it was in the vocabulary.
pub data Match { word: Str, edits: Edits }

// `group_ends` has a bit for each word, which is set for the last of a group. `crowd_starts` has
// one that is set for the first of a crowd, or is empty if there are none.
//
// Slicing a text reads it, to see that no character is cut. The `where` does that once, which saves
// a cache miss for each match.
pub type Words {
  pub readonly list: WordList,
  group_ends: List<u8>,
  crowd_starts: List<u8>,
  pub readonly groups: ProofOnly<List<Group>>,
} where every id in 0..list.records.size { has_text(list.all_text, list.records[id]) }
  claim @list.words.size <= max_words
  claim @crowd_starts.is_empty() or @list.words.size <= 8 * @crowd_starts.size
  claim @list.words.is_empty() or is_marked(@group_ends, @list.words.size - 1)
  claim every id in 0..@list.words.size {
    is_grouped(id, @list, @groups, @group_ends, @crowd_starts)
  }

fn has_text(all_text: Str, record: Record) -> Bool {
  record.is_spilled()
    or (record.end() <= all_text.size
      and all_text.is_boundary(record.start())
      and all_text.is_boundary(record.end()))
}

// More words than this with one opening are a *crowd*, which would take too long to go through. Its
// words are grouped by their next eight letters, and a search that finds the crowd goes on to
// those. Dropping the first eight letters of two words never adds to their distance, so nothing is
// missed.
const max_group_size = 256

// Puts the words with one opening side by side, and returns the new id for each old one.
pub fn sort(edit list: WordList) -> List<u32> {
  // No word is lost, and none is made up.
  claim result.size == list.words.size == old list.words.size
  claim every old_id, id in result {
    id < result.size and list.words[id] == (old list.words)[old_id]
  }

  claim every id in 0..result.size {
    any new_id in result { new_id == id }
  }

  order = sorted_order(list)
  list.reorder(order)
  var new_ids = List.filled(order.size, u32(0))
  for id, (_, old_id) in order {
    invariant every place in order[..id] {
      new_ids[place.1] < id and order[new_ids[place.1]].1 == place.1
    }

    new_ids[old_id] = u32(id)
  }

  new_ids
}

// An opening's codes are a smaller number the fewer letters it has. So the short words, which are
// most of what searches find, end up together and tend to stay in the cache.
fn sorted_order(list: WordList) -> List<Place> {
  claim has_each_id(result, list.words.size)

  var order = List.filled_by(list.records.size, id => (list.records[id].head.load_le64(0), u32(id)))
  spec unsorted = order
  prove every id in 0..order.size { has_id(order, id) } by { prove order[id].1 == id }
  parallel.sort_by_int(edit order, ((codes, _)) => Int.wrap(codes ^ (1 << 63)))
  proof sorting_keeps_each_id(unsorted, order, 0, order.size)

  var first: Size = 0
  while first < order.size {
    invariant has_each_id(order, list.words.size)

    end = run_end(first, order.size, at => order[at].0 == order[first].0)
    if end - first > max_group_size {
      spec before = order
      order[first..end].sort_by(((_, id)) => {
        (list.opening(id).second_bytes, list.records[id].head.load_le64(8))
      })

      proof sorting_keeps_each_id(before, order, first, end)
    }

    first = end
  }

  order
}

// Makes a group of each run of words with one opening. Also returns what to file.
pub fn group(take list: WordList) -> (Words, List<Group>) {
  proved require list.words.size <= max_words
  claim identical(result.0.list, list) and result.0.groups == result.1
  claim every its in result.1 { its.id < list.words.size }

  count = list.records.size
  var groups = List<Group>()
  var group_ends = List.filled(count.ceil_div(8), u8(0))
  var crowd_starts = List.filled(count.ceil_div(8), u8(0)), has_crowds = false
  var first: Size = 0
  while first < count {
    invariant first <= count
      and ends_at(group_ends, first)
      and every its in groups { its.id < count }
    invariant has_crowds or ends_at(crowd_starts, 0)
    invariant every id in 0..first { is_grouped(id, list, groups, group_ends, crowd_starts) }

    spec (old_groups, old_ends, old_starts) = (groups, group_ends, crowd_starts)
    opening = list.opening(first)
    end = opening_end(list, first, opening)
    groups.push(Group { opening, id: u32(first) })
    if end - first > max_group_size {
      has_crowds = true
      set_bit(edit crowd_starts, first)
      group_crowd(list.records, u32(first), end, edit groups, edit group_ends)
    } else {
      end_group(edit group_ends, first, end)
    }

    prove groups[old_groups.size] == Group { opening, id: u32(first) }
    prove every id in first..end { is_grouped(id, list, groups, group_ends, crowd_starts) }
    prove every id in 0..first { is_grouped(id, list, groups, group_ends, crowd_starts) } by {
      unfold is_grouped(id, list, old_groups, old_ends, old_starts)
      unfold is_grouped(id, list, groups, group_ends, crowd_starts)
    }

    first = end
  }

  if not has_crowds { crowd_starts = [] }
  (Words { list, group_ends, crowd_starts, groups: proof_only(groups) }, groups)
}

inline fn opening_end(list: WordList, first: Size, opening: Opening) -> Size {
  claim first < result <= list.words.size
  claim every id in first + 1..result { is_opening_of(opening, list.bare(id)) }

  run_end(first, list.records.size, id => list.opening(id) == opening)
}

fn group_crowd(
  records: [Record],
  crowd: u32,
  crowd_end: Size,
  edit groups: List<Group>,
  edit group_ends: [u8],
) {
  proved require crowd < crowd_end <= records.size and ends_at(group_ends, crowd)
  claim ends_at(group_ends, crowd_end) and keeps_groups(old group_ends, group_ends, crowd)
  claim adds_groups(old groups, groups, crowd_end)
  claim every id in crowd..crowd_end {
    is_in_crowd(id, records[id].head, crowd, groups, group_ends)
  }

  var first: Size = crowd
  while first < crowd_end {
    invariant crowd <= first <= crowd_end and adds_groups(old groups, groups, crowd_end)
    invariant ends_at(group_ends, first) and keeps_groups(old group_ends, group_ends, crowd)
    invariant every id in crowd..first {
      is_in_crowd(id, records[id].head, crowd, groups, group_ends)
    }

    opening = opening_in_crowd(records[first].head, crowd)
    end = run_end(first, crowd_end, id => opening_in_crowd(records[id].head, crowd) == opening)
    groups.push(Group { opening, id: u32(first) })
    end_group(edit group_ends, first, end)
    first = end
  }
}

inline fn end_group(edit group_ends: [u8], _first: Size, end: Size) {
  proved require _first < end and ends_at(group_ends, _first)
  claim ends_at(group_ends, end) and keeps_groups(old group_ends, group_ends, _first)
  claim every id in _first..end { is_in_group(id, _first, group_ends) }

  set_bit(edit group_ends, end - 1)
}

// The second bytes keep different crowds apart. They're all alike, so every form has the same ones.
pub fn opening_in_crowd(head: Head, crowd: u32) -> Opening {
  Opening { codes: head.load_le64(8), second_bytes: u64(crowd % 255 + 1) * 0x0101_0101_0101_0101 }
}

pub fn Words.has_crowds(self) -> Bool { not @crowd_starts.is_empty() }

pub fn Words.is_crowd(self, group: u32) -> Bool {
  claim result == @starts_a_crowd(group)

  get_bit(@crowd_starts, group)
}

fn set_bit(edit bitmap: [u8], at: Size) {
  claim every other: Size {
    is_marked(bitmap, other) == (other == at or is_marked(old bitmap, other))
  }

  bitmap[at / 8] |= u8(1) << (at % 8)
}

fn get_bit(bitmap: [u8], at: Size) -> Bool {
  claim result == is_marked(bitmap, at)

  (bitmap[at / 8] >> (at % 8)) & 1 == 1
}

// Given the first word of some groups, adds their others, and starts to load those into the cache.
pub inline fn Words.add_rest_of_groups(self, edit ids: List<u32>) {
  proved require @are_ids(ids)
  claim @are_ids(ids)
  claim every id in 0..@count() {
    if @is_in_a_group(id, old ids) { ids.has(u32(id)) }
  }

  for at in 0..ids.size {
    invariant @are_ids(ids) and (old ids).is_prefix_of(ids)
    invariant every id in 0..@count() {
      if @is_in_a_group(id, (old ids)[..at]) { ids.has(u32(id)) }
    }

    @add_rest_of_group(ids[at], edit ids)
  }
}

inline fn Words.add_rest_of_group(self, group: u32, edit ids: List<u32>) {
  proved require @are_ids(ids) and ids.has(group)
  claim @are_ids(ids) and (old ids).is_prefix_of(ids)
  claim every id in 0..@count() {
    if is_in_group(id, group, @group_ends) { ids.has(u32(id)) }
  }

  var last: Size = group
  while not get_bit(@group_ends, last) {
    invariant group <= last < @count() and @are_ids(ids) and (old ids).is_prefix_of(ids)
    invariant every id in group..last + 1 { ids.has(u32(id)) }

    last += 1
    @list.records.prefetch(last)
    ids.push(u32(last))
  }
}

pub inline fn Words.prefetch(self, id: u32) { @list.records.prefetch(id) }

pub fn Words.count(self) -> Size { @list.records.size }

pub inline fn Words.has_letters(self, id: u32, typed: Reading) -> Bool {
  claim id < @count() and result == (@list.bare(id) == typed.bare())

  record = @list.records[id]
  proof reading.heads_tell_letters(record.head, @list.bare(id), typed.head(), typed.bare())
  if record.head != typed.head() { return false }
  if record.is_spilled() {
    @list.letters_of_spilled(record) == typed.letters()
  } else {
    typed.fits_head()
  }
}

// Returns those of the words that are within `limit` edits, once each. They're closest first, and
// then in vocabulary order.
pub fn Words.matches(self, ids: [u32], typed: Reading, limit: Edits) -> List<Match> {
  from self

  var close = @measure_heads(ids, typed, limit)
  numbers.sort_u64s(edit close)
  close.dedup()
  @matches_by_heads(close, typed) else @matches_by_letters(close, typed, limit)
}

// A word and the edits that its head needs, packed so that sorting puts matches in order:
//
//     | edits: 2 bits | where the text starts: 32 bits | id: 30 bits |
type Measured = u64

fn id_of(word: Measured) -> Int { Int(word & ((1 << 30) - 1)) }

fn edits_of(word: Measured) -> Edits { Int(word >> 62) }

const lanes = 16

// A batch is too long to unroll. Unrolled, its rows would be put together in registers, a lane at a
// time, which is slower than going through memory.
const batch_size = 5 * lanes

// Keeps each word whose head is within the limit. The whole word needs at least as many edits.
simd fn Words.measure_heads(self, ids: [u32], typed: Reading, limit: Edits) -> List<Measured> {
  var close = List<Measured>.filled(ids.size, 0), count: Size = 0
  var rows = [[u16(0); batch_size]; 5], edits = [u16(0); batch_size]
  for batch in ids.chunks(batch_size) {
    edit measured = close[count..count + batch.size]
    for at, id in batch {
      record = @list.records[id]
      agree = typed.agreement_with(record.head)
      (rows[0][at], rows[1][at], rows[2][at]) = (agree.behind2, agree.behind1, agree.level)
      (rows[3][at], rows[4][at]) = (agree.ahead1, agree.ahead2)
      measured[at] = (u64(record.start()) << 30) | id
    }

    for first in 0..batch.size by lanes {
      for lane in 0..lanes {
        edits[first + lane] = diagonals.count_edits(Agreement {
          behind2: rows[0][first + lane],
          behind1: rows[1][first + lane],
          level: rows[2][first + lane],
          ahead1: rows[3][first + lane],
          ahead2: rows[4][first + lane],
        })
      }
    }

    var kept: Size = 0
    for at in 0..batch.size {
      measured[kept] = (u64(edits[at]) << 62) | measured[at]
      kept += Int(edits[at] <= limit)
    }

    count += kept
  }

  close.truncate(count)
  close
}

// Returns none unless the heads tell the exact edits.
fn Words.matches_by_heads(self, close: [Measured], typed: Reading) -> List<Match>? {
  from self

  if not typed.is_measured_by_head() { return none }
  var matches = List<Match>()
  matches.reserve_exact(close.size)
  for word in close {
    record = @list.records[id_of(word)]
    if record.is_spilled() { return none }
    matches.push(Match {
      word: @list.all_text[record.start()..record.end()],
      edits: edits_of(word),
    })
  }

  matches
}

fn Words.matches_by_letters(self, close: [Measured], typed: Reading, limit: Edits) -> List<Match> {
  from self

  letters = typed.letters()
  var found = close.filter_map(word => {
    record = @list.records[id_of(word)]
    edits = try if record.is_spilled() {
      edits_between(letters, @list.letters_of_spilled(record), limit)
    } else if typed.is_measured_by_head() {
      edits_of(word)
    } else if typed.is_coded() {
      edits_between(typed.letter_codes(), record.letter_codes(), limit)
    } else {
      edits_between(letters, record.letter_codes().map(reading.letter_of), limit)
    }

    (start, end) = @list.text_range(record)
    (edits, start, end)
  })

  found.sort_by_int(((edits, start, _)) => (edits << 57) + start)
  found.map(((edits, start, end)) => Match { word: @list.all_text[start..end], edits })
}
