// Finds a word by its whole spelling, or by its letters alone, usually with one cache miss.
//
// The letters choose a bucket of 16 slots, and a full bucket runs over into the next. Each slot has
// a tag, and tags are kept apart from ids so that a search for a non-word reads only them:
//
//     | 12 bits from the letters, never all 0 | 4 bits from the accents, 0 if there are none |

import masks

pub data Key { letters: u64, accents: u64 }

const bucket_size = 16
const words_per_bucket = 10
const accent_bits: u16 = 0xf

pub type WordTable { tags: List<[u16; bucket_size]>, ids: List<[u32; bucket_size]> }
  where tags.size == ids.size, tags.size >= 1

// The table doesn't grow, so it takes at most `capacity` words.
pub fn WordTable.new(capacity: Size) -> WordTable {
  bucket_count = capacity / words_per_bucket + 1
  WordTable {
    tags: List.filled(bucket_count, [0; bucket_size]),
    ids: List.filled(bucket_count, [0; bucket_size]),
  }
}

pub inline fn WordTable.add(edit self, key: Key, id: u32) {
  var bucket = @first_bucket(key)
  for _ in 0..@tags.size {
    if not @is_full(bucket) { break }
    bucket = @after(bucket)
  }

  slot = masks.bitmask_x16(at => @tags[bucket][at] == 0).trailing_zeros()
  @tags[bucket][slot] = tag_of(key)
  @ids[bucket][slot] = id
}

pub fn WordTable.renumber(edit self, new_ids: [u32]) {
  if new_ids.is_empty() { return }
  for edit bucket in @ids {
    for edit id in bucket { id = new_ids[id] }
  }
}

// Asks `is_wanted` about each word with this key, and perhaps a few others, until it says yes.
pub inline fn WordTable.any_spelled(self, key: Key, is_wanted: fn(u32) -> Bool) -> Bool {
  @search(key, 0xffff, is_wanted)
}

// The same, for words with the key's letters and any accents.
pub inline fn WordTable.any_lettered(self, key: Key, is_wanted: fn(u32) -> Bool) -> Bool {
  @search(key, ~accent_bits, is_wanted)
}

pub fn WordTable.prefetch(self, key: Key) { @tags.prefetch(@first_bucket(key)) }

pub fn WordTable.byte_count(self) -> Int { (2 + 4) * bucket_size * @tags.size }

inline fn WordTable.search(self, key: Key, compared: u16, is_wanted: fn(u32) -> Bool) -> Bool {
  tag = tag_of(key) & compared
  var bucket = @first_bucket(key)
  for _ in 0..@tags.size {
    var slots = masks.bitmask_x16(at => @tags[bucket][at] & compared == tag)
    while slots != 0 {
      if is_wanted(@ids[bucket][slots.trailing_zeros()]) { return true }
      slots &= slots - 1
    }

    if not @is_full(bucket) { break }
    bucket = @after(bucket)
  }

  false
}

fn WordTable.first_bucket(self, key: Key) -> Int { Int(key.letters.mul_high(u64(@tags.size))) }

fn WordTable.after(self, bucket: Int) -> Int {
  if bucket == @tags.size - 1 { 0 } else { bucket + 1 }
}

fn WordTable.is_full(self, bucket: Int) -> Bool { @tags[bucket][bucket_size - 1] != 0 }

fn tag_of(key: Key) -> u16 {
  accents = u16(key.accents.mul_high(accent_bits)) + u16(key.accents != 0)
  max(u16.wrap(key.letters) & ~accent_bits, accent_bits + 1) | accents
}
