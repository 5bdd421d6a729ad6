// Finds a word by its whole spelling, or by its letters alone, usually with one cache miss.
//
// The letters choose a bucket, which is one cache line, and a full bucket runs over into the next.
// An empty slot is 0, and an entry is one u32:
//
//     | word id + 1 | bits from the letters | 3 bits from the accents, 0 if there are none |
//
// The last two are the tag, which has the bits that the ids don't need.

import masks

pub data Key { letters: u64, accents: u64 }

const slots = 16
const words_per_bucket = 10
const accent_bits = 3
const accent_mask: u32 = (1 << accent_bits) - 1

pub const max_words = (1 << 30) - 1

type TagBits = Int where 2 <= it <= 31

pub type WordTable { tag_bits: TagBits, buckets: List<[u32; slots]> } where buckets.size >= 1

// The table doesn't grow, so its ids have to be under `capacity`.
pub fn WordTable.new(capacity: Size) -> WordTable {
  require capacity <= max_words

  WordTable {
    tag_bits: 32 - max(u32(capacity).bit_width(), 1),
    buckets: List.filled(capacity / words_per_bucket + 1, [0; slots]),
  }
}

pub inline fn WordTable.add(edit self, key: Key, id: u32) {
  var bucket = @first_bucket(key)
  for _ in 0..@buckets.size {
    if not @is_full(bucket) { break }
    bucket = @after(bucket)
  }

  slot = masks.bitmask_x16(at => @buckets[bucket][at] == 0).trailing_zeros()
  @buckets[bucket][slot] = ((id + 1) << @tag_bits) | (tag_of(key) & @tag_mask())
}

pub fn WordTable.renumber(edit self, new_ids: [u32]) {
  (tag_bits, tag_mask) = (@tag_bits, @tag_mask())
  @buckets.parallel_each((_, edit bucket) => {
    for edit entry in bucket {
      if entry == 0 { break }
      entry = ((new_ids[(entry >> tag_bits) - 1] + 1) << tag_bits) | (entry & tag_mask)
    }
  })
}

// Asks `is_wanted` about each word with this key, and perhaps a few others, until it says yes.
pub inline fn WordTable.any_spelled(self, key: Key, is_wanted: fn(u32) -> Bool) -> Bool {
  @search(key, @tag_mask(), is_wanted)
}

// The same, for words with the key's letters and any accents.
pub inline fn WordTable.any_lettered(self, key: Key, is_wanted: fn(u32) -> Bool) -> Bool {
  @search(key, @tag_mask() & ~accent_mask, is_wanted)
}

// Returns every word that `any_lettered` would ask about.
pub simd fn WordTable.all_lettered(self, key: Key) -> List<u32> {
  var ids = List<u32>()
  _ = @any_lettered(key, id => {
    ids.push(id)
    false
  })

  ids
}

pub fn WordTable.prefetch(self, key: Key) { @buckets.prefetch(@first_bucket(key)) }

pub fn WordTable.byte_count(self) -> Int { 4 * slots * @buckets.size }

inline fn WordTable.search(self, key: Key, compared: u32, is_wanted: fn(u32) -> Bool) -> Bool {
  tag = tag_of(key) & compared
  var bucket = @first_bucket(key)
  for _ in 0..@buckets.size {
    var hits = masks.bitmask_x16(at => @buckets[bucket][at] & compared == tag)
    while hits != 0 {
      entry = @buckets[bucket][hits.trailing_zeros()]
      if entry != 0 and is_wanted((entry >> @tag_bits) - 1) { return true }
      hits &= hits - 1
    }

    if not @is_full(bucket) { break }
    bucket = @after(bucket)
  }

  false
}

fn WordTable.first_bucket(self, key: Key) -> Int { Int(key.letters.mul_high(u64(@buckets.size))) }

fn WordTable.after(self, bucket: Int) -> Int {
  if bucket == @buckets.size - 1 { 0 } else { bucket + 1 }
}

fn WordTable.is_full(self, bucket: Int) -> Bool { @buckets[bucket][slots - 1] != 0 }

fn WordTable.tag_mask(self) -> u32 { (u32(1) << @tag_bits) - 1 }

fn tag_of(key: Key) -> u32 {
  accents = u32(key.accents.mul_high(accent_mask)) + u32(key.accents != 0)
  (u32.wrap(key.letters) <<% accent_bits) | accents
}
