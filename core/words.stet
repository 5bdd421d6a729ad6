// Keeps a vocabulary's words in groups, and measures a typed word against many of them at once.

import parallel
import sorted/numbers
import ./diagonals { Agreement }
import ./distance { Edits, edits_between }
import ./form_table { Group }
import ./reading { Reading }
import ./word_list { Record, WordList }

// `word` is written as it was in the vocabulary.
pub data Match { word: Str, edits: Edits }

// `group_ends` has a bit for each word, which is set for the last of a group.
//
// Slicing a text reads it, to see that no character is cut. The `where` does that once, which saves
// a cache miss for each match.
pub type Words { pub readonly list: WordList, group_ends: List<u8> }
  where every id in 0..list.records.size { has_text(list.all_text, list.records[id]) }

fn has_text(all_text: Str, record: Record) -> Bool {
  record.is_spilled()
    or (record.end() <= all_text.size
      and all_text.is_boundary(record.start())
      and all_text.is_boundary(record.end()))
}

// Puts the words with one opening side by side. Also returns the groups, and the new id for each
// old one.
//
// An opening's codes are a smaller number the fewer letters it has. So the short words, which are
// most of what searches find, end up together and tend to stay in the cache.
pub fn group(take list: WordList) -> (Words, List<Group>, List<u32>) {
  var order = List.filled_by(list.records.size, id => (list.records[id].head.load_le64(0), u32(id)))
  parallel.sort_by_int(edit order, ((codes, _)) => Int.wrap(codes ^ (1 << 63)))
  records = parallel.map(order, ((_, id)) => list.records[id])
  var new_ids = List.filled(order.size, u32(0))
  for id, (_, old_id) in order { new_ids[old_id] = u32(id) }

  var groups = List<Group>(), group_ends = List.filled(records.size.ceil_div(8), u8(0xff))
  for id, record in records {
    opening = list.opening(record)
    if groups.last()?.opening == opening {
      group_ends[(id - 1) / 8] &= ~(u8(1) << ((id - 1) % 8))
    } else {
      groups.push(Group { opening, id: u32(id) })
    }
  }

  (Words { list: WordList { ..list, records }, group_ends }, groups, new_ids)
}

// Given the first word of some groups, adds their others, and starts to load those into the cache.
pub inline fn Words.add_rest_of_groups(self, edit ids: List<u32>) {
  for at in 0..ids.size {
    var id = Int(ids[at])
    while (@group_ends[id / 8] >> (id % 8)) & 1 == 0 {
      id += 1
      @list.records.prefetch(id)
      ids.push(u32(id))
    }
  }
}

pub inline fn Words.prefetch(self, id: u32) { @list.records.prefetch(id) }

pub fn Words.count(self) -> Size { @list.records.size }

pub inline fn Words.has_letters(self, id: u32, typed: Reading) -> Bool {
  record = @list.records[id]
  if record.head != typed.head() { return false }
  if record.is_spilled() {
    @list.letters_of_spilled(record) == typed.letters()
  } else {
    typed.fits_head()
  }
}

// Returns those of the words that are within `limit` edits, once each. They're closest first, and
// then in vocabulary order.
pub fn Words.matches(self, ids: [u32], typed: Reading, limit: Edits) -> List<Match> {
  from self

  var close = @measure_heads(ids, typed, limit)
  numbers.sort_u64s(edit close)
  close.dedup()
  @matches_by_heads(close, typed) else @matches_by_letters(close, typed, limit)
}

// A word and the edits that its head needs, packed so that sorting puts matches in order:
//
//     | edits: 2 bits | where the text starts: 32 bits | id: 30 bits |
type Measured = u64

fn id_of(word: Measured) -> Int { Int(word & ((1 << 30) - 1)) }

fn edits_of(word: Measured) -> Edits { Int(word >> 62) }

const lanes = 16

// A batch is too long to unroll. Unrolled, its rows would be put together in registers, a lane at a
// time, which is slower than going through memory.
const batch_size = 5 * lanes

// Keeps each word whose head is within the limit. The whole word needs at least as many edits.
simd fn Words.measure_heads(self, ids: [u32], typed: Reading, limit: Edits) -> List<Measured> {
  var close = List<Measured>.filled(ids.size, 0), count: Size = 0
  var rows = [[u16(0); batch_size]; 5], edits = [u16(0); batch_size]
  for batch in ids.chunks(batch_size) {
    edit measured = close[count..count + batch.size]
    for at, id in batch {
      record = @list.records[id]
      agree = typed.agreement_with(record.head)
      (rows[0][at], rows[1][at], rows[2][at]) = (agree.behind2, agree.behind1, agree.level)
      (rows[3][at], rows[4][at]) = (agree.ahead1, agree.ahead2)
      measured[at] = (u64(record.start()) << 30) | id
    }

    for first in 0..batch.size by lanes {
      for lane in 0..lanes {
        edits[first + lane] = diagonals.count_edits(Agreement {
          behind2: rows[0][first + lane],
          behind1: rows[1][first + lane],
          level: rows[2][first + lane],
          ahead1: rows[3][first + lane],
          ahead2: rows[4][first + lane],
        })
      }
    }

    var kept: Size = 0
    for at in 0..batch.size {
      measured[kept] = (u64(edits[at]) << 62) | measured[at]
      kept += Int(edits[at] <= limit)
    }

    count += kept
  }

  close.truncate(count)
  close
}

// Returns none unless the heads tell the exact edits.
fn Words.matches_by_heads(self, close: [Measured], typed: Reading) -> List<Match>? {
  from self

  if not typed.is_measured_by_head() { return none }
  var matches = List<Match>()
  matches.reserve_exact(close.size)
  for word in close {
    record = @list.records[id_of(word)]
    if record.is_spilled() { return none }
    matches.push(Match {
      word: @list.all_text[record.start()..record.end()],
      edits: edits_of(word),
    })
  }

  matches
}

fn Words.matches_by_letters(self, close: [Measured], typed: Reading, limit: Edits) -> List<Match> {
  from self

  letters = typed.letters()
  var found = close.filter_map(word => {
    record = @list.records[id_of(word)]
    edits = try if record.is_spilled() {
      edits_between(letters, @list.letters_of_spilled(record), limit)
    } else if typed.is_measured_by_head() {
      edits_of(word)
    } else if typed.is_coded() {
      edits_between(typed.letter_codes(), record.letter_codes(), limit)
    } else {
      edits_between(letters, record.letter_codes().map(reading.letter_of), limit)
    }

    (start, end) = @list.text_range(record)
    (edits, start, end)
  })

  found.sort_by_int(((edits, start, _)) => (edits << 57) + start)
  found.map(((edits, start, end)) => Match { word: @list.all_text[start..end], edits })
}
