// Keeps a vocabulary's words, and measures a typed word against many of them at once.
//
// Most words fit a Record, so measuring one and finding its text takes a single cache miss. A word
// that is too long or has a rare letter is *spilled*: its record can rule it out, but only its
// letters, which are kept to one side, can rule it in.

import masks
import sorted/numbers
import ./diagonals { Agreement }
import ./distance { Edits, edits_between }
import ./form_table { Group }
import ./forms { Opening }
import ./reading { Head, Reading, head_size }

// `word` is written as it was in the vocabulary.
pub data Match { word: Str, edits: Edits }

// A place is a text's start and then a byte for its size, so places are in vocabulary order. For a
// spilled word, it's the word's index in `spills` and then a zero byte.
type Place = u64 where it < 1 << edits_shift
const edits_shift = 62

data Record { head: Head, place: Place }

fn Record.is_spilled(self) -> Bool { @place & 0xff == 0 }

data Spill { text_start: Size, text_end: Size, letters_start: Size, letters_end: Size }

// A word's id is the position of its record.
pub type Words {
  records: List<Record> = [],
  group_ends: List<u8> = [],  // This has a bit for each word, which is set for the last of a group.
  all_text: Text = "",
  spills: List<Spill> = [],
  spilled_letters: List<Char> = [],
}

pub fn Words.new(word_capacity: Size, text_capacity: Size) -> Words {
  var words = Words {}
  words.records.reserve_exact(word_capacity)
  words.all_text.reserve(text_capacity)
  words
}

pub inline fn Words.push(edit self, text: Str, reading: Reading) {
  require not text.is_empty()

  place = if reading.fits_head() and text.size <= 0xff {
    (u64(@all_text.size) << 8) | u64(text.size)
  } else {
    u64(@spill(text, reading.letters())) << 8
  }

  @records.push(Record { head: reading.head(), place })
  @all_text.add(text)
}

fn Words.spill(edit self, text: Str, letters: [Char]) -> Size {
  @spills.push(Spill {
    text_start: @all_text.size,
    text_end: @all_text.size + text.size,
    letters_start: @spilled_letters.size,
    letters_end: @spilled_letters.size + letters.size,
  })

  @spilled_letters.extend(letters)
  @spills.size - 1
}

// Puts the words with one opening side by side. Returns the groups, and the new id for each old
// one.
//
// An opening is a smaller number the fewer letters it has. So the short words, which are most of
// what searches find, end up together and tend to stay in the cache.
pub fn Words.group(edit self) -> (List<Group>, List<u32>) {
  var order = List.filled_by(@records.size, id => Group {
    opening: opening_of(@records[id].head),
    id: u32(id),
  })

  order.sort_by_int(word => Int.wrap(word.opening ^ (1 << 63)))
  @records = order.map(word => @records[word.id])

  @group_ends = List.filled(order.size / 8 + 8, 0)
  var groups = List<Group>(), new_ids = List.filled(order.size, u32(0)), first = 0
  for id, word in order {
    new_ids[word.id] = u32(id)
    if id == order.size - 1 or order[id + 1].opening != word.opening {
      groups.push(Group { opening: word.opening, id: u32(first) })
      @group_ends[id / 8] |= u8(1) << (id % 8)
      first = id + 1
    }
  }

  (groups, new_ids)
}

pub fn opening_of(head: Head) -> Opening { head.load_le64(0) }

// Adds the id of each word in the group, and starts to load them into the cache.
pub inline fn Words.add_group(self, edit ids: List<u32>, first: u32) {
  for id in Int(first)..@records.size {
    @records.prefetch(id)
    ids.push(u32(id))
    if (@group_ends[id / 8] >> (id % 8)) & 1 == 1 { break }
  }
}

pub fn Words.count(self) -> Size { @records.size }

pub fn Words.text(self, id: u32) -> Str {
  (start, end) = @text_range(@records[id])
  @all_text[start..end]
}

pub inline fn Words.has_letters(self, id: u32, typed: Reading) -> Bool {
  record = @records[id]
  if record.head != typed.head() { return false }
  if record.is_spilled() {
    @letters_of_spilled(record) == typed.letters()
  } else {
    typed.fits_head()
  }
}

// Returns those of the words that are within `limit` edits, once each. They're closest first, and
// then in vocabulary order.
pub simd fn Words.matches(self, ids: [u32], typed: Reading, limit: Edits) -> List<Match> {
  from self

  var keys = List<u64>.filled(ids.size, 0), count: Size = 0, has_spill = false
  @each_least_edits(ids, typed, (record, edits) => {
    keys[count] = (u64(edits) << edits_shift) | record.place
    count += Int(edits <= limit)
    has_spill = has_spill | (record.is_spilled() & (edits <= limit))
  })

  if count == 0 { return [] }
  if has_spill or not is_measured_exactly(typed) { return @matches_by_letters(ids, typed, limit) }

  keys.truncate(count)
  numbers.sort_u64s(edit keys)
  keys.dedup()
  keys.map(key => {
    (start, end) = place_range(key & ((1 << edits_shift) - 1))
    Match { word: @all_text[start..end], edits: Int(key >> edits_shift) }
  })
}

pub simd fn Words.any_within(self, ids: [u32], typed: Reading, limit: Edits) -> Bool {
  var may_have_one = false, has_spill = false
  @each_least_edits(ids, typed, (record, edits) => {
    may_have_one = may_have_one | (edits <= limit)
    has_spill = has_spill | (record.is_spilled() & (edits <= limit))
  })

  if not may_have_one { return false }
  (is_measured_exactly(typed) and not has_spill)
    or not @matches_by_letters(ids, typed, limit).is_empty()
}

// This is the way for any word and any answer.
simd fn Words.matches_by_letters(self, ids: [u32], typed: Reading, limit: Edits) -> List<Match> {
  from self

  letters = typed.letters()
  var found = List<(Edits, Size, Size)>()
  @each_least_edits(ids, typed, (record, least) => {
    if least <= limit and @edits_from(letters, record, limit) is some(edits) {
      (start, end) = @text_range(record)
      found.push((edits, start, end))
    }
  })

  found.sort()
  found.dedup()
  found.map(((edits, start, end)) => Match { word: @all_text[start..end], edits })
}

fn Words.edits_from(self, letters: [Char], record: Record, limit: Edits) -> Edits? {
  if record.is_spilled() {
    return edits_between(letters, @letters_of_spilled(record), limit)
  }

  edits_between(letters, reading.letters_of(record.head), limit)
}

fn is_measured_exactly(typed: Reading) -> Bool { typed.is_coded() and typed.size <= head_size - 2 }

const lanes = 16

// Visits each word with the edits that its head needs, or 3 for more than two. The whole word needs
// no fewer, and needs just that many if it isn't spilled and `is_measured_exactly(typed)`.
inline fn Words.each_least_edits(self, ids: [u32], typed: Reading, visit: fn(Record, u32)) {
  (behind2, behind1) = (typed.head_from(-2), typed.head_from(-1))
  (level, ahead1, ahead2) = (typed.head(), typed.head_from(1), typed.head_from(2))
  var agreements = [[u32(0); lanes]; 5], edits = [u32(0); lanes]
  for batch in ids.chunks(lanes) {
    for lane, id in batch {
      head = @records[id].head
      agreements[0][lane] = agreement(head, behind2)
      agreements[1][lane] = agreement(head, behind1)
      agreements[2][lane] = agreement(head, level)
      agreements[3][lane] = agreement(head, ahead1)
      agreements[4][lane] = agreement(head, ahead2)
    }

    for lane in 0..lanes {
      edits[lane] = diagonals.count_edits(Agreement {
        behind2: agreements[0][lane] | past_head,
        behind1: agreements[1][lane] | past_head,
        level: agreements[2][lane] | past_head,
        ahead1: agreements[3][lane] | past_head,
        ahead2: agreements[4][lane] | past_head,
      })
    }

    for lane, id in batch { visit(@records[id], edits[lane]) }
  }
}

// Letters past the head are taken to agree.
const past_head = u32.max_value() <<% head_size

inline fn agreement(a: Head, b: Head) -> u32 { masks.bitmask_x16(at => a[at] == b[at]) }

fn Words.letters_of_spilled(self, record: Record) -> [Char] {
  spill = @spills[Int(record.place >> 8)]
  @spilled_letters[spill.letters_start..spill.letters_end]
}

fn Words.text_range(self, record: Record) -> (Size, Size) {
  if not record.is_spilled() { return place_range(record.place) }
  spill = @spills[Int(record.place >> 8)]
  (spill.text_start, spill.text_end)
}

fn place_range(place: Place) -> (Size, Size) {
  (Int(place >> 8), Int(place >> 8) + Int(place & 0xff))
}
