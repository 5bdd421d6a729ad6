// Keeps a vocabulary's words in groups, and measures a typed word against many of them at once.

import masks
import sorted/numbers
import ./diagonals { Agreement }
import ./distance { Edits, edits_between }
import ./form_table { Group }
import ./forms { Opening }
import ./reading { Head, Reading, head_size }
import ./word_list { Record, WordList }

// `word` is written as it was in the vocabulary.
pub data Match { word: Str, edits: Edits }

// `group_ends` has a bit for each word, which is set for the last of a group.
//
// Slicing a text reads it, to see that no character is cut. The `where` does that once, which saves
// a cache miss for each match.
pub type Words { pub readonly list: WordList, group_ends: List<u8> }
  where every id in 0..list.records.size { has_text(list.all_text, list.records[id]) }

fn has_text(all_text: Str, record: Record) -> Bool {
  record.is_spilled()
    or (record.end() <= all_text.size
      and all_text.is_boundary(record.start())
      and all_text.is_boundary(record.end()))
}

// Puts the words with one opening side by side. Also returns the groups, and the new id for each
// old one.
//
// An opening is a smaller number the fewer letters it has. So the short words, which are most of
// what searches find, end up together and tend to stay in the cache.
pub fn group(take list: WordList) -> (Words, List<Group>, List<u32>) {
  var order = List.filled_by(list.records.size, id => Group {
    opening: opening_of(list.records[id].head),
    id: u32(id),
  })

  order.sort_by_int(word => Int.wrap(word.opening ^ (1 << 63)))
  records = order.map(word => list.records[word.id])

  var group_ends = List.filled(order.size / 8 + 8, u8(0))
  var groups = List<Group>(), new_ids = List.filled(order.size, u32(0)), first = 0
  for id, word in order {
    new_ids[word.id] = u32(id)
    if id == order.size - 1 or order[id + 1].opening != word.opening {
      groups.push(Group { opening: word.opening, id: u32(first) })
      group_ends[id / 8] |= u8(1) << (id % 8)
      first = id + 1
    }
  }

  (Words { list: WordList { ..list, records }, group_ends }, groups, new_ids)
}

pub fn opening_of(head: Head) -> Opening { head.load_le64(0) }

// Adds the id of each word in the group, and starts to load them into the cache.
pub inline fn Words.add_group(self, edit ids: List<u32>, first: u32) {
  for id in Int(first)..@list.records.size {
    @list.records.prefetch(id)
    ids.push(u32(id))
    if (@group_ends[id / 8] >> (id % 8)) & 1 == 1 { break }
  }
}

pub fn Words.count(self) -> Size { @list.records.size }

pub inline fn Words.has_letters(self, id: u32, typed: Reading) -> Bool {
  record = @list.records[id]
  if record.head != typed.head() { return false }
  if record.is_spilled() {
    @list.letters_of_spilled(record) == typed.letters()
  } else {
    typed.fits_head()
  }
}

// Returns those of the words that are within `limit` edits, once each. They're closest first, and
// then in vocabulary order.
pub simd fn Words.matches(self, ids: [u32], typed: Reading, limit: Edits) -> List<Match> {
  from self

  var keys = List<u64>.filled(ids.size, 0), count: Size = 0, has_spill = false
  @each_least_edits(ids, typed, (id, record, edits) => {
    keys[count] = sort_key(edits, record, id)
    count += Int(edits <= limit)
    has_spill = has_spill | (record.is_spilled() & (edits <= limit))
  })

  if count == 0 { return [] }
  if has_spill or not is_measured_exactly(typed) { return @matches_by_letters(ids, typed, limit) }

  keys.truncate(count)
  numbers.sort_u64s(edit keys)
  keys.dedup()
  keys.map(key => {
    record = @list.records[Int(key & 0x3fff_ffff)]
    if record.is_spilled() { panic("a spilled word is matched by its letters") }
    Match { word: @list.all_text[record.start()..record.end()], edits: Int(key >> 62) }
  })
}

//     | edits: 2 bits | where the text starts: 32 bits | id: 30 bits |
fn sort_key(edits: u32, record: Record, id: u32) -> u64 {
  (u64(edits) << 62) | (u64(record.start()) << 30) | id
}

pub simd fn Words.any_within(self, ids: [u32], typed: Reading, limit: Edits) -> Bool {
  var may_have_one = false, has_spill = false
  @each_least_edits(ids, typed, (_, record, edits) => {
    may_have_one = may_have_one | (edits <= limit)
    has_spill = has_spill | (record.is_spilled() & (edits <= limit))
  })

  if not may_have_one { return false }
  (is_measured_exactly(typed) and not has_spill)
    or not @matches_by_letters(ids, typed, limit).is_empty()
}

// This is the way for any word and any answer.
simd fn Words.matches_by_letters(self, ids: [u32], typed: Reading, limit: Edits) -> List<Match> {
  from self

  letters = typed.letters()
  var found = List<(Edits, Size, Size)>()
  @each_least_edits(ids, typed, (_, record, least) => {
    if least <= limit and @edits_from(letters, record, limit) is some(edits) {
      (start, end) = @list.text_range(record)
      found.push((edits, start, end))
    }
  })

  found.sort()
  found.dedup()
  found.map(((edits, start, end)) => Match { word: @list.all_text[start..end], edits })
}

fn Words.edits_from(self, letters: [Char], record: Record, limit: Edits) -> Edits? {
  if record.is_spilled() {
    return edits_between(letters, @list.letters_of_spilled(record), limit)
  }

  edits_between(letters, reading.letters_of(record.head), limit)
}

fn is_measured_exactly(typed: Reading) -> Bool { typed.is_coded() and typed.size <= head_size - 2 }

const lanes = 16

// Visits each word with the edits that its head needs, or 3 for more than two. The whole word needs
// no fewer, and needs just that many if it isn't spilled and `is_measured_exactly(typed)`.
inline fn Words.each_least_edits(self, ids: [u32], typed: Reading, visit: fn(u32, Record, u32)) {
  (behind2, behind1) = (typed.head_from(-2), typed.head_from(-1))
  (level, ahead1, ahead2) = (typed.head(), typed.head_from(1), typed.head_from(2))
  var agreements = [[u32(0); lanes]; 5], edits = [u32(0); lanes]
  for batch in ids.chunks(lanes) {
    for lane, id in batch {
      head = @list.records[id].head
      agreements[0][lane] = agreement(head, behind2)
      agreements[1][lane] = agreement(head, behind1)
      agreements[2][lane] = agreement(head, level)
      agreements[3][lane] = agreement(head, ahead1)
      agreements[4][lane] = agreement(head, ahead2)
    }

    for lane in 0..lanes {
      edits[lane] = diagonals.count_edits(Agreement {
        behind2: agreements[0][lane] | past_head,
        behind1: agreements[1][lane] | past_head,
        level: agreements[2][lane] | past_head,
        ahead1: agreements[3][lane] | past_head,
        ahead2: agreements[4][lane] | past_head,
      })
    }

    for lane, id in batch { visit(id, @list.records[id], edits[lane]) }
  }
}

// Letters past the head are taken to agree.
const past_head = u32.max_value() <<% head_size

inline fn agreement(a: Head, b: Head) -> u32 { masks.bitmask_x16(at => a[at] == b[at]) }
