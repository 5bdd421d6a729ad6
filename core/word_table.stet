// Finds a word by its whole spelling, or by its letters alone, usually with one cache miss.
//
// The letters choose a bucket, which is one cache line, and a full bucket runs over into the next.
// An empty slot is 0, and an entry is one u32:
//
//     | word id + 1 | bits from the letters | 3 bits from the accents, 0 if there are none |
//
// The last two are the tag, which has the bits that the ids don't need.

import masks
import ./bits { take_lowest }

part proofs/word_table

pub data Key { letters: u64, accents: u64 }

const slots = 16
const words_per_bucket = 10
const accent_bits = 3
const accent_mask: u32 = (1 << accent_bits) - 1

pub const max_words = (1 << 30) - 1

type TagBits = Int where 2 <= it <= 31

type Bucket = [u32; slots]

pub type WordTable { tag_bits: TagBits, buckets: List<Bucket> } where buckets.size >= 1
  claim every bucket in @buckets { fills_from_the_left(bucket) }
  claim every bucket in @buckets {
    every entry in bucket { entry == 0 or entry >> @tag_bits > 0 }
  }

// A search for the key comes to an entry with this id, before it comes to a bucket with room.
pub spec fn WordTable.has(self, key: Key, id: Int) -> Bool {
  opaque

  any bucket in 0..@buckets.size {
    @leads_to(key, bucket)
      and any entry in @buckets[bucket] { is_entry_of(entry, key, id, @tag_bits) }
  }
}

// It has a slot for each id from `next_id` up to `capacity`, and those ids fit an entry.
pub spec fn WordTable.has_room(self, next_id: Int, capacity: Int) -> Bool {
  capacity < 1 << (32 - @tag_bits)
    and @buckets.sum(bucket => free_slots(bucket)) >= capacity - next_id
}

pub spec fn WordTable.has_id(self, id: Int) -> Bool {
  any bucket in @buckets {
    any entry in bucket { entry != 0 and id_in(entry, @tag_bits) == id }
  }
}

pub spec fn WordTable.has_ids_under(self, count: Int) -> Bool {
  every bucket in @buckets {
    every entry in bucket { entry == 0 or 0 <= id_in(entry, @tag_bits) < count }
  }
}

// The table doesn't grow, so its ids have to be under `capacity`.
pub fn WordTable.new(capacity: Size) -> WordTable {
  require capacity <= max_words
  claim result.has_ids_under(0)
  claim result.has_room(0, capacity)
  claim never panics

  WordTable {
    tag_bits: 32 - max(u32(capacity).bit_width(), 1),
    buckets: List.filled(capacity / words_per_bucket + 1, [0; slots]),
  }
}

pub inline fn WordTable.add(edit self, key: Key, id: u32) {
  proved require @has_room(id, id + 1)
  claim every capacity: Size {
    if (old self).has_room(id, capacity) { @has_room(id + 1, capacity) }
  }

  claim @has(key, id)
  claim every other: Key {
    every its_id in 0..max_words {
      if (old self).has(other, its_id) { @has(other, its_id) }
    }
  }

  claim if (old self).has_ids_under(id) { @has_ids_under(id + 1) }
  claim never panics

  spec before = self
  var bucket = @first_bucket(key)
  for _step in 0..@buckets.size {
    invariant @is_step(key, bucket, _step)

    if not @is_full(bucket) { break }
    bucket = @after(bucket)
  }

  slot = first_empty_slot(@buckets[bucket])
  @buckets[bucket][slot] = pack(id, tag_of(key), @tag_bits)
  proof adding_keeps_the_rest(before, self, bucket, slot, key, id)
}

inline fn first_empty_slot(bucket: Bucket) -> Int {
  claim 0 <= result <= slots and (result == slots or bucket[result] == 0)
  claim every at in 0..result { bucket[at] != 0 }

  masks.bitmask_x16(at => bucket[at] == 0).trailing_zeros()
}

inline fn pack(id: u32, tag: u32, tag_bits: TagBits) -> u32 {
  require id + 1 < 1 << (32 - tag_bits)
  claim result != 0 and id_in(result, tag_bits) == id
  claim tag_in(result, tag_bits) == tag_in(tag, tag_bits)
  claim never panics

  ((id + 1) << tag_bits) | (tag & tag_mask(tag_bits))
}

pub fn WordTable.renumber(edit self, new_ids: [u32]) {
  proved require @has_ids_under(new_ids.size) and @has_room(new_ids.size, new_ids.size)
  proved require every id in new_ids { id < new_ids.size }
  claim every key: Key {
    every id, new_id in new_ids {
      if (old self).has(key, id) { @has(key, new_id) }
    }
  }

  claim @has_ids_under(new_ids.size)
  claim never panics

  spec before = self
  tag_bits = @tag_bits
  @buckets.parallel_each((_, edit bucket) => renumber_bucket(edit bucket, new_ids, tag_bits))

  proof renumbering_keeps_them_all(before, self, new_ids)
}

inline fn renumber_bucket(edit bucket: Bucket, new_ids: [u32], tag_bits: TagBits) {
  claim if fills_from_the_left(old bucket) { is_renumbered(old bucket, bucket, new_ids, tag_bits) }

  for at in 0..slots {
    entry = bucket[at]
    if entry == 0 { break }
    bucket[at] = pack(new_ids[id_of(entry, tag_bits)], entry, tag_bits)
  }
}

inline fn id_of(entry: u32, tag_bits: TagBits) -> u32 {
  claim result == id_in(entry, tag_bits)

  (entry >> tag_bits) - 1
}

// How far a search has got. `hits` has a bit for each slot of `bucket` that's still to be offered.
pub type Search { key: Key, compared: u32, bucket: Int, buckets_passed: Size, hits: u32 }

// Starts a search for each word with this key. It may offer a few others too.
pub inline fn WordTable.spelled(self, key: Key) -> Search {
  claim @is_searched_by(result)
  claim every id in 0..max_words {
    if @has(key, id) { @will_offer(result, id) }
  }

  proof search_meets_its_words(self, key)
  @start_search(key, tag_mask(@tag_bits))
}

// The same, for words with the key's letters and any accents.
pub inline fn WordTable.lettered(self, key: Key) -> Search {
  claim @is_searched_by(result)
  claim every id in 0..max_words {
    if @has_lettered(key, id) { @will_offer(result, id) }
  }

  proof search_meets_its_words(self, key)
  @start_search(key, @letters_mask())
}

pub spec fn WordTable.has_lettered(self, key: Key, id: Int) -> Bool {
  any filed: Key { filed.letters == key.letters and @has(filed, id) }
}

inline fn WordTable.start_search(self, key: Key, compared: u32) -> Search {
  claim @is_searched_by(result)
  claim every id in 0..max_words {
    if @meets(key, compared, id, 0) { @will_offer(result, id) }
  }

  bucket = @first_bucket(key)
  Search {
    key,
    compared,
    bucket,
    buckets_passed: 0,
    hits: hits_in(@buckets[bucket], key, compared),
  }
}

// Returns the search's next word, or none if it has offered them all.
pub inline fn WordTable.next(self, edit search: Search) -> u32? {
  proved require @is_searched_by(search)
  claim @is_searched_by(search)
  claim if result is some(id) { @has_id(id) and @work_left(search) < @work_left(old search) }
  claim every id in 0..max_words {
    if @will_offer(old search, id) {
      result is some(next) and (next == id or @will_offer(search, id))
    }
  }

  claim never panics

  loop {
    invariant @is_searched_by(search)
    invariant every id in 0..max_words {
      if @will_offer(old search, id) { @will_offer(search, id) }
    }

    invariant @work_left(search) <= @work_left(old search)
    decreases @work_left(search)

    if search.hits != 0 {
      entry = @buckets[search.bucket][take_lowest(edit search.hits)]
      if entry != 0 { return id_of(entry, @tag_bits) }
    } else if @is_full(search.bucket) and search.buckets_passed < @buckets.size - 1 {
      search.bucket = @after(search.bucket)
      search.buckets_passed += 1
      search.hits = hits_in(@buckets[search.bucket], search.key, search.compared)
    } else {
      return none
    }
  }
}

pub fn WordTable.prefetch(self, key: Key) { @buckets.prefetch(@first_bucket(key)) }

pub fn WordTable.byte_count(self) -> Int { 4 * slots * @buckets.size }

// Has a bit for each slot whose tag is the key's, in the bits that are `compared`.
inline fn hits_in(bucket: Bucket, key: Key, compared: u32) -> u32 {
  claim result < 1 << slots
  claim every at, entry in bucket {
    if is_hit(entry, key, compared) { has_bit(result, at) }
  }

  tag = tag_of(key) & compared
  masks.bitmask_x16(at => bucket[at] & compared == tag)
}

fn WordTable.first_bucket(self, key: Key) -> Int { bits.scale(key.letters, @buckets.size) }

fn WordTable.after(self, bucket: Int) -> Int {
  if bucket == @buckets.size - 1 { 0 } else { bucket + 1 }
}

fn WordTable.is_full(self, bucket: Int) -> Bool { @buckets[bucket][slots - 1] != 0 }

fn WordTable.letters_mask(self) -> u32 { tag_mask(@tag_bits) & ~accent_mask }

fn tag_mask(tag_bits: TagBits) -> u32 { (u32(1) << tag_bits) - 1 }

fn tag_of(key: Key) -> u32 {
  accents = u32(key.accents.mul_high(accent_mask)) + u32(key.accents != 0)
  (u32.wrap(key.letters) <<% accent_bits) | accents
}
