// The flat table that files each word's id under the hashes of its forms.
//
// It stores no form and no whole hash. The top of a hash chooses a bucket, and an entry is one u32:
//
//     | fingerprint: the hash's own bits | letters removed: 2 bits | word id: id_bits |
//
// Two forms that collide only cost a wasted candidate, since the caller checks each one.

import sorted/numbers
import ./distance { Edits }
import ./forms
import ./words { Words }

// The vocabulary doesn't fit the table's 32-bit entries and offsets.
pub data TooLarge {}

pub TooLarge is Shown {
  fn text(self) -> LogLine {
    "a vocabulary must have under 2^30 words and 2^32 shortened forms"
  }
}

type IdBits = Int where 0 <= it <= 30

// A bucket of this size usually lies in one cache line, and its offset adds a byte to each entry.
const entries_per_bucket = 4

// Bucket b is `entries[starts[b]..starts[b + 1]]`, so there are no empty slots.
pub type FormTable { id_bits: IdBits, starts: List<u32>, entries: List<u32> } where starts.size >= 2

// This is a counting sort. Hashing the forms again in each pass is cheaper than keeping the hashes.
pub fn FormTable.new(words: Words) -> FormTable fails TooLarge {
  var form_count = 0
  for id in 0..words.count() {
    forms.each_hash(words.letters(id), 2, (_, _) => form_count += 1)
  }

  id_bits = id_bits_for(words.count(), form_count)
  bucket_count = form_count / entries_per_bucket + 1

  var starts = List.filled(bucket_count + 1, u32(0))
  each_batch(words, bucket_count, id_bits, batch => {
    for (bucket, _) in batch { starts.prefetch(bucket) }
    for (bucket, _) in batch { starts[bucket] += 1 }
  })

  for bucket in 1..starts.size { starts[bucket] += starts[bucket - 1] }

  // Each offset is now the end of its bucket, and moves back to the start as the bucket fills.
  var entries = List.filled(form_count, u32(0))
  each_batch(words, bucket_count, id_bits, batch => {
    for (bucket, _) in batch { starts.prefetch(bucket) }
    for (bucket, _) in batch { entries.prefetch(Int(starts[bucket]) - 1) }
    for (bucket, entry) in batch {
      starts[bucket] -= 1
      entries[starts[bucket]] = entry
    }
  })

  FormTable { id_bits, starts, entries }
}

// Returns the id of each word that shares a form with `typed`, when each loses at most `limit`
// letters, and perhaps a few others. They're in order, with no repeats.
pub fn FormTable.candidates(self, typed: [Char], limit: Edits) -> List<u32> {
  // Each probe misses the cache twice. Going through them in stages lets those misses overlap.
  var hashes = [u64(0); forms.max_hashes], count = 0
  forms.each_hash(typed, limit, (hash, _) => {
    @starts.prefetch(@bucket(hash))
    hashes[count] = hash
    count += 1
  })

  for hash in hashes[..count] { @entries.prefetch(@starts[@bucket(hash)]) }

  var ids = List<u32>()
  for hash in hashes[..count] {
    bucket = @bucket(hash)
    for entry in @entries[@starts[bucket]..@starts[bucket + 1]] {
      if is_match(entry, hash, limit, @id_bits) { ids.push(id_of(entry, @id_bits)) }
    }
  }

  numbers.sort_u32s(edit ids)
  ids.dedup()
  ids
}

pub fn FormTable.byte_count(self) -> Int { 4 * (@starts.size + @entries.size) }

fn FormTable.bucket(self, hash: u64) -> Int { bucket_of(hash, @starts.size - 1) }

// Visits each word's entries together, with their buckets, so that their cache misses can overlap.
fn each_batch(words: Words, bucket_count: Size, id_bits: IdBits, visit: fn([(Int, u32)])) {
  var batch = List<(Int, u32)>()
  for id in 0..words.count() {
    batch.clear()
    forms.each_hash(words.letters(id), 2, (hash, removed) => {
      batch.push((bucket_of(hash, bucket_count), pack(hash, removed, id, id_bits)))
    })

    visit(batch)
  }
}

fn id_bits_for(word_count: Size, form_count: Int) -> IdBits fails TooLarge {
  claim fails == (word_count >= 1 << 30 or form_count >= 1 << 32)
  claim if succeeds { word_count < 1 << result }

  if form_count > u32.max_value() { fail TooLarge {} }
  IdBits.of(u64(word_count).bit_width()) else fail TooLarge {}
}

fn bucket_of(hash: u64, bucket_count: Size) -> Int { Int(hash.mul_high(u64(bucket_count))) }

fn fingerprint(hash: u64, id_bits: IdBits) -> u32 { u32.wrap(hash) & (~u32(3) <<% id_bits) }

fn pack(hash: u64, removed: Edits, id: Size, id_bits: IdBits) -> u32 {
  require id < 1 << id_bits

  // A search for this hash gets the id back, unless too many letters were removed.
  claim id_of(result, id_bits) == id
  claim every limit in 0..3 { is_match(result, hash, limit, id_bits) == (removed <= limit) }

  fingerprint(hash, id_bits) | (u32(removed) << id_bits) | u32(id)
}

// One comparison tests both the fingerprint and the number of letters removed.
fn is_match(entry: u32, hash: u64, limit: Edits, id_bits: IdBits) -> Bool {
  ((entry ^ fingerprint(hash, id_bits)) >> id_bits) <= limit
}

fn id_of(entry: u32, id_bits: IdBits) -> u32 { entry & ((u32(1) << id_bits) - 1) }
