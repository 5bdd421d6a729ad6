// The flat table that files each group of words under the hashes of its forms. A group is the words
// with one opening, and goes by the id of its first.
//
// It stores no form and no whole hash. The top of a hash chooses a bucket, and an entry is one u32:
//
//     | word id | fingerprint: the hash's own bits | the form's shape: 5 bits |
//
// The last two are the tag, which has the bits that the ids don't need. Two forms that collide only
// cost a wasted candidate, since the caller checks each one.

import masks
import parallel
import sorted/numbers
import ./bits { take_lowest }
import ./distance { Edits }
import ./forms { Opening, Shape, Shapes, shape_count }
import ./runs { run_end }

part form_filing, form_search, proofs/form_table

// The vocabulary doesn't fit the table's 32-bit entries and offsets.
pub data TooLarge {}

pub TooLarge is Shown {
  fn text(self) -> LogLine {
    "a vocabulary must have under 2^30 words and 2^32 shortened forms"
  }
}

pub data Group { opening: Opening, id: u32 }

type TagBits = Int where 2 <= it <= 31
const shape_bits = 5

// A row is one cache line, so most probes miss the cache just once.
const lanes = 16
type Row = [u32; lanes]

// A bucket is a row of entries, and then two numbers. The filter has a bit for the fingerprint of
// each entry that didn't fit. The tail is how many entries there are, or if they didn't all fit,
// `slots` plus where the rest are in `overflow`.
const slots = 14
const filter = 14
const tail = 15

const entries_per_bucket = 12

// In `overflow`, each run of entries comes after its size. It has a row of lanes to spare at its
// end.
pub type FormTable { layout: Layout, buckets: List<Row>, overflow: List<u32> }
  where buckets.size == layout.bucket_count
  claim every bucket in @buckets { is_finished(bucket, @overflow, @layout) }

// The buckets are in parts of 2^part_bits, which separate threads fill.
data Layout { word_count: Size, tag_bits: TagBits, bucket_count: BucketCount, part_bits: PartBits }
  where word_count < 1 << (32 - tag_bits)

type BucketCount = Int where 1 <= it < 1 << 29
type PartBits = Int where 10 <= it <= 29

fn Layout.part_count(self) -> Size { ((@bucket_count - 1) >> @part_bits) + 1 }

fn Layout.bucket_of(self, hash: u64) -> Int { bits.scale(hash, @bucket_count) }

pub spec fn FormTable.word_count(self) -> Int { @layout.word_count }

// Each of the group's forms has an entry where a search for its hash will look.
pub spec fn FormTable.has(self, group: Group) -> Bool {
  opaque

  group.id < @layout.word_count and every shape in 0..shape_count {
    if has_bit(group.opening.shapes(2), shape) { @holds(@layout.filing(group, shape)) }
  }
}

pub fn FormTable.byte_count(self) -> Int { 4 * (lanes * @buckets.size + @overflow.size) }

fn tag_bits_for(word_count: Size, form_count: Int) -> TagBits fails TooLarge {
  claim fails == (word_count >= 1 << 30 or form_count >= 1 << 32)
  claim if succeeds { word_count < 1 << (32 - result) }

  if form_count > u32.max_value() { fail TooLarge {} }
  TagBits.of(32 - max(u64(word_count).bit_width(), 1)) else fail TooLarge {}
}

// The largest vocabularies have no room for a whole shape, and have to try them all.
fn partners(shape: Shape, limit: Edits, tag_bits: TagBits) -> Shapes {
  if tag_bits < shape_bits { (1 << shape_count) - 1 } else { forms.partners(shape, limit) }
}

fn fingerprint(hash: u64) -> u32 { u32.wrap(hash) <<% shape_bits }

fn tag_mask(tag_bits: TagBits) -> u32 { (u32(1) << tag_bits) - 1 }

fn filter_bit(entry: u32, tag_bits: TagBits) -> u32 {
  u32(1) << (((entry & tag_mask(tag_bits)) >> shape_bits) % 32)
}

// Returns false if no entry with this one's fingerprint is in the bucket's overflow.
fn may_overflow(bucket: Row, entry: u32, tag_bits: TagBits) -> Bool {
  bucket[filter] & filter_bit(entry, tag_bits) != 0
}

fn pack(hash: u64, shape: Shape, id: u32, tag_bits: TagBits) -> u32 {
  require id < 1 << (32 - tag_bits)

  // A search for this hash gets the id back, if it accepts the shape.
  claim id_of(result, tag_bits) == id
  claim every partners: Shapes {
    if tag_bits >= shape_bits {
      is_match(result, Probe { fingerprint: fingerprint(hash), partners }, tag_bits)
        == ((partners >> shape) & 1 != 0)
    }
  }

  (id << tag_bits) | ((fingerprint(hash) | u32(shape)) & tag_mask(tag_bits))
}

// What's left of the tag is a shape if the fingerprints are equal, and otherwise is too large.
inline fn is_match(entry: u32, probe: Probe, tag_bits: TagBits) -> Bool {
  shape = min((entry ^ probe.fingerprint) & tag_mask(tag_bits), 31)
  (probe.partners >> shape) & 1 != 0
}

fn id_of(entry: u32, tag_bits: TagBits) -> u32 { entry >> tag_bits }
