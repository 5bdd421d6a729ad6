// The flat table that files each group of words under the hashes of its forms. A group is the words
// with one opening, and goes by the id of its first.
//
// It stores no form and no whole hash. The top of a hash chooses a bucket, and an entry is one u32:
//
//     | word id | fingerprint: the hash's own bits | the form's shape: 5 bits |
//
// The last two are the tag, which has the bits that the ids don't need. Two forms that collide only
// cost a wasted candidate, since the caller checks each one.

import masks
import ./distance { Edits }
import ./forms { Opening, Shape, Shapes, shape_count }

// The vocabulary doesn't fit the table's 32-bit entries and offsets.
pub data TooLarge {}

pub TooLarge is Shown {
  fn text(self) -> LogLine {
    "a vocabulary must have under 2^30 words and 2^32 shortened forms"
  }
}

pub data Group { opening: Opening, id: u32 }

type TagBits = Int where 2 <= it <= 31
const shape_bits = 5

const entries_per_bucket = 8

// This many entries are tested at once, so `entries` has as many to spare at its end.
const lanes = 16

// Bucket b is `entries[starts[b]..starts[b + 1]]`, so there are no empty slots.
pub type FormTable { tag_bits: TagBits, starts: List<u32>, entries: List<u32> }
  where starts.size >= 2

// This is a counting sort. Hashing the forms again in each pass is cheaper than keeping the hashes.
pub fn FormTable.new(groups: [Group], word_count: Size) -> FormTable fails TooLarge {
  form_count = groups.sum(group => forms.count(group.opening))
  tag_bits = tag_bits_for(word_count, form_count)
  bucket_count = form_count / entries_per_bucket + 1

  var starts = List.filled(bucket_count + 1, u32(0))
  for group in groups {
    forms.each_hash(group.opening, 2, (hash, _) => starts[bucket_of(hash, bucket_count)] += 1)
  }

  for bucket in 1..starts.size { starts[bucket] += starts[bucket - 1] }

  // Each offset is now the end of its bucket, and moves back to the start as the bucket fills.
  var entries = List.filled(form_count + lanes, u32(0))
  for group in groups {
    forms.each_hash(group.opening, 2, (hash, shape) => {
      bucket = bucket_of(hash, bucket_count)
      starts[bucket] -= 1
      entries[starts[bucket]] = pack(hash, shape, group.id, tag_bits)
    })
  }

  FormTable { tag_bits, starts, entries }
}

data Probe { hash: u64 = 0, partners: Shapes = 0, start: u32 = 0, end: u32 = 0 }

// Visits each group that may have a word within `limit` edits of a word with this opening, and
// perhaps a few others. A group may come more than once.
pub inline fn FormTable.each_candidate(self, opening: Opening, limit: Edits, visit: fn(u32)) {
  // Each probe misses the cache twice. Going through them in stages lets those misses overlap.
  var probes = [Probe {}; shape_count], count: Size = 0
  forms.each_hash(opening, limit, (hash, shape) => {
    bucket = bucket_of(hash, @starts.size - 1)
    @starts.prefetch(bucket)
    probes[count] = Probe { hash, partners: partners(shape, limit, @tag_bits), start: u32(bucket) }
    count += 1
  })

  for edit probe in probes[..count] {
    (probe.start, probe.end) = (@starts[probe.start], @starts[probe.start + 1])
    @entries.prefetch(probe.start)
    @entries.prefetch(Int(probe.start) + lanes - 1)
  }

  for probe in probes[..count] {
    for at in Int(probe.start)..Int(probe.end) by lanes {
      row = @entries[at..at + lanes]
      var hits =
        u32(masks.bitmask_x16(lane => is_match(row[lane], probe.hash, probe.partners, @tag_bits)))
      hits &= (u32(1) << min(probe.end - at, lanes)) - 1
      for _ in 0..hits.count_ones() {
        visit(id_of(row[hits.trailing_zeros()], @tag_bits))
        hits &= hits -% 1
      }
    }
  }
}

pub fn FormTable.byte_count(self) -> Int { 4 * (@starts.size + @entries.size) }

fn tag_bits_for(word_count: Size, form_count: Int) -> TagBits fails TooLarge {
  tested claim fails == (word_count >= 1 << 30 or form_count >= 1 << 32)
  tested claim if succeeds { word_count < 1 << (32 - result) }

  if form_count > u32.max_value() { fail TooLarge {} }
  TagBits.of(32 - max(u64(word_count).bit_width(), 1)) else fail TooLarge {}
}

fn bucket_of(hash: u64, bucket_count: Size) -> Int { Int(hash.mul_high(u64(bucket_count))) }

// The largest vocabularies have no room for a whole shape, and have to try them all.
fn partners(shape: Shape, limit: Edits, tag_bits: TagBits) -> Shapes {
  if tag_bits < shape_bits { (1 << shape_count) - 1 } else { forms.partners(shape, limit) }
}

fn fingerprint(hash: u64) -> u32 { u32.wrap(hash) <<% shape_bits }

fn tag_mask(tag_bits: TagBits) -> u32 { (u32(1) << tag_bits) - 1 }

fn pack(hash: u64, shape: Shape, id: u32, tag_bits: TagBits) -> u32 {
  (id << tag_bits) | ((fingerprint(hash) | u32(shape)) & tag_mask(tag_bits))
}

// What's left of the tag is a shape if the fingerprints are equal, and otherwise is too large.
inline fn is_match(entry: u32, hash: u64, partners: Shapes, tag_bits: TagBits) -> Bool {
  shape = min((entry ^ fingerprint(hash)) & tag_mask(tag_bits), 31)
  (partners >> shape) & 1 != 0
}

fn id_of(entry: u32, tag_bits: TagBits) -> u32 { entry >> tag_bits }
