// Keeps a vocabulary's words in groups, and measures a typed word against many of them at once.

import parallel
import sorted/numbers
import ./diagonals { Agreement }
import ./distance { Edits, after, distance, edits_after, edits_between, pass_pairs }
import ./form_table { Group }
import ./forms { Opening }
import ./reading { Head, Reading, is_head_of, is_opening_of }
import ./runs { run_end }
import ./word_list { Place, Record, WordList }
import ./word_table { max_words }

part proofs/words

// `word` is written as it was in the vocabulary.
pub data Match { word: Str, edits: Edits }

// `group_ends` has a bit for each word, which is set for the last of a group. `crowd_starts` has
// one that is set for the first of a crowd, or is empty if there are none.
//
// Slicing a text reads it, to see that no character is cut. The `where` does that once, which saves
// a cache miss for each match.
pub type Words {
  pub readonly list: WordList,
  group_ends: List<u8>,
  crowd_starts: List<u8>,
  pub readonly groups: ProofOnly<List<Group>>,
} where every id in 0..list.records.size { has_text(list.all_text, list.records[id]) }
  claim @list.words.size <= max_words
  claim @crowd_starts.is_empty() or @list.words.size <= 8 * @crowd_starts.size
  claim @list.words.is_empty() or is_marked(@group_ends, @list.words.size - 1)
  claim every id in 0..@list.words.size {
    is_grouped(id, @list, @groups, @group_ends, @crowd_starts)
  }

fn has_text(all_text: Str, record: Record) -> Bool {
  record.is_spilled()
    or (record.end() <= all_text.size
      and all_text.is_boundary(record.start())
      and all_text.is_boundary(record.end()))
}

// More words than this with one opening are a *crowd*, which would take too long to go through. Its
// words are grouped by their next eight letters, and a search that finds the crowd goes on to
// those. Dropping the first eight letters of two words never adds to their distance, so nothing is
// missed.
const max_group_size = 256

// Puts the words with one opening side by side, and returns the new id for each old one.
pub fn sort(edit list: WordList) -> List<u32> {
  proved require list.words.size <= max_words

  // No word is lost, and none is made up.
  claim result.size == list.words.size == old list.words.size
  claim every old_id, id in result {
    id < result.size and list.words[id] == (old list.words)[old_id]
  }

  claim every id in 0..result.size {
    any new_id in result { new_id == id }
  }

  claim never panics

  order = sorted_order(list)
  list.reorder(order)
  var new_ids = List.filled(order.size, u32(0))
  for id, (_, old_id) in order {
    invariant every place in order[..id] {
      new_ids[place.1] < id and order[new_ids[place.1]].1 == place.1
    }

    new_ids[old_id] = u32(id)
  }

  new_ids
}

// An opening's codes are a smaller number the fewer letters it has. So the short words, which are
// most of what searches find, end up together and tend to stay in the cache.
fn sorted_order(list: WordList) -> List<Place> {
  proved require list.words.size <= max_words
  claim has_each_id(result, list.words.size)
  claim never panics

  var order = List.filled_by(list.records.size, id => (list.records[id].head.load_le64(0), u32(id)))
  parallel.sort_by_int(edit order, ((codes, _)) => Int.wrap(codes ^ (1 << 63)))

  var first: Size = 0
  while first < order.size {
    end = run_end(first, order.size, at => order[at].0 == order[first].0)
    if end - first > max_group_size {
      spec before = order
      order[first..end].sort_by(((_, id)) => {
        (list.opening(id).second_bytes, list.records[id].head.load_le64(8))
      })

      proof sorting_keeps_each_id(before, order, first, end)
    }

    first = end
  }

  order
}

// Makes a group of each run of words with one opening. Also returns what to file.
pub fn group(take list: WordList) -> (Words, List<Group>) {
  proved require list.words.size <= max_words
  claim identical(result.0.list, list) and result.0.groups == result.1
  claim every its in result.1 { its.id < list.words.size }
  claim result.1.size <= 2 * list.words.size
  claim never panics

  count = list.records.size
  var groups = List<Group>()
  var group_ends = List.filled(count.ceil_div(8), u8(0))
  var crowd_starts = List.filled(count.ceil_div(8), u8(0)), has_crowds = false
  var first: Size = 0
  while first < count {
    invariant groups.size <= 2 * first
    invariant has_crowds or ends_at(crowd_starts, 0)
    invariant every id in 0..first { is_grouped(id, list, groups, group_ends, crowd_starts) }

    opening = list.opening(first)
    end = opening_end(list, first, opening)
    groups.push(Group { opening, id: u32(first) })
    if end - first > max_group_size {
      has_crowds = true
      set_bit(edit crowd_starts, first)
      group_crowd(list.records, u32(first), end, edit groups, edit group_ends)
    } else {
      end_group(edit group_ends, first, end)
    }

    first = end
  }

  if not has_crowds { crowd_starts = [] }
  (Words { list, group_ends, crowd_starts, groups: proof_only(groups) }, groups)
}

inline fn opening_end(list: WordList, first: Size, opening: Opening) -> Size {
  claim first < result <= list.words.size
  claim every id in first + 1..result { is_opening_of(opening, list.bare(id)) }

  run_end(first, list.records.size, id => list.opening(id) == opening)
}

fn group_crowd(
  records: [Record],
  crowd: u32,
  crowd_end: Size,
  edit groups: List<Group>,
  edit group_ends: [u8],
) {
  proved require crowd < crowd_end <= records.size and ends_at(group_ends, crowd)
  claim ends_at(group_ends, crowd_end) and keeps_groups(old group_ends, group_ends, crowd)
  claim adds_groups(old groups, groups, crowd_end)
  claim every id in crowd..crowd_end {
    is_in_crowd(id, records[id].head, crowd, groups, group_ends)
  }

  claim groups.size <= old groups.size + crowd_end - crowd

  var first: Size = crowd
  while first < crowd_end {
    opening = opening_in_crowd(records[first].head, crowd)
    end = run_end(first, crowd_end, id => opening_in_crowd(records[id].head, crowd) == opening)
    groups.push(Group { opening, id: u32(first) })
    end_group(edit group_ends, first, end)
    first = end
  }
}

inline fn end_group(edit group_ends: [u8], _first: Size, end: Size) {
  proved require _first < end and ends_at(group_ends, _first)
  claim ends_at(group_ends, end) and keeps_groups(old group_ends, group_ends, _first)
  claim every id in _first..end { is_in_group(id, _first, group_ends) }

  set_bit(edit group_ends, end - 1)
}

// The second bytes keep different crowds apart. They're all alike, so every form has the same ones.
pub fn opening_in_crowd(head: Head, crowd: u32) -> Opening {
  Opening { codes: head.load_le64(8), second_bytes: u64(crowd % 255 + 1) * 0x0101_0101_0101_0101 }
}

pub fn Words.has_crowds(self) -> Bool { not @crowd_starts.is_empty() }

pub fn Words.is_crowd(self, group: u32) -> Bool {
  claim result == @starts_a_crowd(group)

  get_bit(@crowd_starts, group)
}

fn set_bit(edit bitmap: [u8], at: Size) {
  claim every other: Size {
    is_marked(bitmap, other) == (other == at or is_marked(old bitmap, other))
  }

  bitmap[at / 8] |= u8(1) << (at % 8)
}

fn get_bit(bitmap: [u8], at: Size) -> Bool {
  claim result == is_marked(bitmap, at)

  (bitmap[at / 8] >> (at % 8)) & 1 == 1
}

// Given the first word of some groups, adds their others, and starts to load those into the cache.
pub inline fn Words.add_rest_of_groups(self, edit ids: List<u32>) {
  proved require @are_ids(ids)
  claim @are_ids(ids)
  claim every id in 0..@count() {
    if @is_in_a_group(id, old ids) { ids.has(u32(id)) }
  }

  for at in 0..ids.size { @add_rest_of_group(ids[at], edit ids) }
}

inline fn Words.add_rest_of_group(self, group: u32, edit ids: List<u32>) {
  proved require @are_ids(ids) and ids.has(group)
  claim @are_ids(ids) and (old ids).is_prefix_of(ids)
  claim every id in 0..@count() {
    if is_in_group(id, group, @group_ends) { ids.has(u32(id)) }
  }

  var last: Size = group
  while not get_bit(@group_ends, last) {
    invariant group <= last < @count() and @are_ids(ids) and (old ids).is_prefix_of(ids)
    invariant every id in group..last + 1 { ids.has(u32(id)) }

    last += 1
    @list.records.prefetch(last)
    ids.push(u32(last))
  }
}

pub inline fn Words.prefetch(self, id: u32) { @list.records.prefetch(id) }

pub fn Words.count(self) -> Size { @list.records.size }

pub inline fn Words.has_letters(self, id: u32, typed: Reading) -> Bool {
  claim id < @count() and result == (@list.bare(id) == typed.bare())

  record = @list.records[id]
  proof reading.heads_tell_letters(record.head, @list.bare(id), typed.head(), typed.bare())
  if record.head != typed.head() { return false }
  if record.is_spilled() {
    @list.letters_of_spilled(record) == typed.letters()
  } else {
    typed.fits_head()
  }
}

// Returns those of the words that are within `limit` edits, once each. They're closest first, and
// then in vocabulary order.
pub fn Words.matches(self, ids: [u32], typed: Reading, limit: Edits) -> List<Match> {
  from self

  proved require @are_candidates(ids, typed, limit)
  claim @are_matches(result, typed, limit)

  var close = @measure_heads(ids, typed, limit)
  proof no_close_word_is_dropped(self, close, ids, typed, limit)
  sort_without_repeats(edit close)
  @matches_by_heads(close, typed, limit) else @matches_by_letters(close, typed, limit)
}

inline fn sort_without_repeats(edit close: List<Measured>) {
  claim every word in close { (old close).has(word) }
  claim every word in old close { close.has(word) }
  claim every at in 1..close.size { edits_of(close[at - 1]) <= edits_of(close[at]) }

  numbers.sort_u64s(edit close)
  close.dedup()
}

// A word and the edits that its head needs, packed so that sorting puts matches in order:
//
//     | edits: 2 bits | where the text starts: 32 bits | id: 30 bits |
type Measured = u64

fn id_of(word: Measured) -> Int { Int(word & ((1 << 30) - 1)) }

fn edits_of(word: Measured) -> Int { Int(word >> 62) }

inline fn unmeasured(record: Record, id: u32) -> Measured {
  proved require id < max_words
  claim id_of(result) == id and edits_of(result) == 0

  (u64(record.start()) << 30) | id
}

inline fn with_edits(word: Measured, edits: u16) -> Measured {
  proved require edits_of(word) == 0 and edits <= 3
  claim id_of(result) == id_of(word) and edits_of(result) == edits

  (u64(edits) << 62) | word
}

const lanes = 16

// A batch is too long to unroll. Unrolled, its rows would be put together in registers, a lane at a
// time, which is slower than going through memory.
const batch_size = 5 * lanes

// Keeps each word whose head is within the limit. The whole word needs at least as many edits.
simd fn Words.measure_heads(self, ids: [u32], typed: Reading, limit: Edits) -> List<Measured> {
  proved require @are_ids(ids)
  claim @are_measured(result, typed, limit) and @has_close_heads(result, ids, typed, limit)

  var close = List<Measured>.filled(ids.size, 0), count: Size = 0, first: Size = 0
  var rows = [[u16(0); batch_size]; 5], edits = [u16(0); batch_size]
  while first < ids.size {
    invariant count <= first <= ids.size and @are_measured(close[..count], typed, limit)
    invariant @has_close_heads(close[..count], ids[..first], typed, limit)

    batch = ids[first..].first_items(batch_size)
    count += @measure_batch(
      batch,
      typed,
      limit,
      edit close[count..count + batch.size],
      edit rows,
      edit edits,
    )
    first += batch.size
  }

  close.truncate(count)
  close
}

// A batch's Agreements, with a row for each diagonal.
type Rows = [[u16; batch_size]; 5]

inline fn agreement_at(rows: Rows, at: Int) -> Agreement {
  require 0 <= at < batch_size

  Agreement {
    behind2: rows[0][at],
    behind1: rows[1][at],
    level: rows[2][at],
    ahead1: rows[3][at],
    ahead2: rows[4][at],
  }
}

// Puts the close words at the start of `measured`, and returns how many there are.
inline fn Words.measure_batch(
  self,
  batch: [u32],
  typed: Reading,
  limit: Edits,
  edit measured: [Measured],
  edit rows: Rows,
  edit edits: [u16; batch_size],
) -> Size {
  proved require @are_ids(batch) and measured.size == batch.size <= batch_size
  claim result <= batch.size and @are_measured(measured[..result], typed, limit)
  claim @has_close_heads(measured[..result], batch, typed, limit)

  for at, id in batch {
    invariant every i in 0..at { agreement_at(rows, i) == @agreement(batch[i], typed) }
    invariant every i in 0..at {
      id_of(measured[i]) == batch[i] and edits_of(measured[i]) == 0
    }

    record = @list.records[id]
    agree = typed.agreement_with(record.head)
    prove agree == @agreement(id, typed)
    (rows[0][at], rows[1][at], rows[2][at]) = (agree.behind2, agree.behind1, agree.level)
    (rows[3][at], rows[4][at]) = (agree.ahead1, agree.ahead2)
    measured[at] = unmeasured(record, id)
  }

  count_each(rows, batch.size, edit edits)
  keep_close(edit measured, edits, limit)
}

inline fn count_each(rows: Rows, count: Size, edit edits: [u16; batch_size]) {
  proved require count <= batch_size
  claim every at in 0..count { edits[at] == counted(agreement_at(rows, at)) }

  for first in 0..count by lanes {
    for lane in 0..lanes {
      edits[first + lane] = diagonals.count_edits(agreement_at(rows, first + lane))
    }
  }
}

inline fn keep_close(edit measured: [Measured], edits: [u16; batch_size], limit: Edits) -> Size {
  proved require measured.size <= batch_size
  proved require every at, word in measured { edits_of(word) == 0 and edits[at] <= 3 }
  claim result <= measured.size and are_kept(measured[..result], old measured, edits, limit)

  var kept: Size = 0
  for at in 0..measured.size {
    // Writing at `kept` never overwrites a word that's still to be read.
    invariant kept <= at and are_kept(measured[..kept], (old measured)[..at], edits, limit)

    measured[kept] = with_edits(measured[at], edits[at])
    kept += Int(edits[at] <= limit)
  }

  kept
}

// Returns none unless the heads tell the exact edits.
fn Words.matches_by_heads(self, close: [Measured], typed: Reading, _limit: Edits) -> List<Match>? {
  from self
  proved require @are_close(close, typed, _limit)
  proved require every at in 1..close.size { edits_of(close[at - 1]) <= edits_of(close[at]) }
  claim if result is some(matches) { @are_matches(matches, typed, _limit) }

  if not typed.is_measured_by_head() { return none }
  var matches = List<Match>()
  matches.reserve_exact(close.size)
  for _done, word in close {
    invariant matches.size == _done
    invariant every at, found in matches {
      found.edits == edits_of(close[at])
        and @is_match(id_of(close[at]), found.word, found.edits, typed)
    }

    record = @list.records[id_of(word)]
    if record.is_spilled() { return none }
    proof head_measures_its_word(self, id_of(word), typed)
    matches.push(Match {
      word: @list.all_text[record.start()..record.end()],
      edits: edits_of(word),
    })
  }

  matches
}

// A match, with where its text is.
data Hit { edits: Edits, start: Size, end: Size }

fn Words.matches_by_letters(self, close: [Measured], typed: Reading, limit: Edits) -> List<Match> {
  from self
  proved require @are_close(close, typed, limit)
  claim @are_matches(result, typed, limit)

  letters = typed.letters()
  var hits = List<Hit>()
  for _done, word in close {
    invariant every earlier in close[.._done] {
      @edits_to(id_of(earlier), typed) > limit
        or any hit in hits { @is_hit(id_of(earlier), hit, typed) }
    }

    if @edits_by_letters(word, typed, letters, limit) is some(edits) {
      (start, end) = @list.text_range(id_of(word))
      hits.push(Hit { edits, start, end })
    }
  }

  sort_hits(edit hits)
  @matches_of(hits, typed, limit)
}

fn sort_hits(edit hits: [Hit]) {
  claim every hit in hits { (old hits).has(hit) }
  claim every hit in old hits { hits.has(hit) }
  claim every at in 1..hits.size { hits[at - 1].edits <= hits[at].edits }

  hits.sort_by_int(hit => (hit.edits << 57) + hit.start)
}

inline fn Words.matches_of(self, hits: [Hit], _typed: Reading, _limit: Edits) -> List<Match> {
  from self
  proved require every hit in hits {
    hit.edits <= _limit and any id in 0..@count() { @is_hit(id, hit, _typed) }
  }

  proved require every id in 0..@count() {
    @edits_to(id, _typed) > _limit or any hit in hits { @is_hit(id, hit, _typed) }
  }

  proved require every at in 1..hits.size { hits[at - 1].edits <= hits[at].edits }
  claim @are_matches(result, _typed, _limit)

  hits.map(hit => Match { word: @list.all_text[hit.start..hit.end], edits: hit.edits })
}

inline fn Words.edits_by_letters(
  self,
  word: Measured,
  typed: Reading,
  letters: [Char],
  limit: Edits,
) -> Edits? {
  spec bare = @list.bare(id_of(word))
  spec needed = @edits_to(id_of(word), typed)

  proved require @is_measured(word, typed, limit) and letters == typed.bare()
  claim if needed <= limit { result == needed } else { result is none }

  record = @list.records[id_of(word)]
  if record.is_spilled() {
    return edits_between(letters, @list.letters_of_spilled(record), limit)
  }

  if typed.is_measured_by_head() {
    proof head_measures_its_word(self, id_of(word), typed)
    return edits_of(word)
  }

  codes = record.letter_codes()
  proof reading.head_has_the_codes(record.head, bare)
  if typed.is_coded() {
    proof reading.codes_keep_distance(letters, bare, typed.letter_codes(), codes)
    edits_between(typed.letter_codes(), codes, limit)
  } else {
    edits_between(letters, reading.letters_of(codes), limit)
  }
}
