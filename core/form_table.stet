// The flat table that files each group of words under the hashes of its forms. A group is the words
// with one opening, and goes by the id of its first.
//
// It stores no form and no whole hash. The top of a hash chooses a bucket, and an entry is one u32:
//
//     | word id | fingerprint: the hash's own bits | the form's shape: 5 bits |
//
// The last two are the tag, which has the bits that the ids don't need. Two forms that collide only
// cost a wasted candidate, since the caller checks each one.

import masks
import parallel
import sorted/numbers
import ./bits { take_lowest }
import ./distance { Edits }
import ./forms { Opening, Shape, Shapes, shape_count }

// The vocabulary doesn't fit the table's 32-bit entries and offsets.
pub data TooLarge {}

pub TooLarge is Shown {
  fn text(self) -> LogLine {
    "a vocabulary must have under 2^30 words and 2^32 shortened forms"
  }
}

pub data Group { opening: Opening, id: u32 }

type TagBits = Int where 2 <= it <= 31
const shape_bits = 5

// A row is one cache line, so most probes miss the cache just once.
const lanes = 16
type Row = [u32; lanes]

// A bucket is a row of entries, and then two numbers. The filter has a bit for the fingerprint of
// each entry that didn't fit. The tail is how many entries there are, or if they didn't all fit,
// `slots` plus where the rest are in `overflow`.
const slots = 14
const filter = 14
const tail = 15

const entries_per_bucket = 12

// In `overflow`, each run of entries comes after its size. It has a row of lanes to spare at its
// end.
pub type FormTable { tag_bits: TagBits, buckets: List<Row>, overflow: List<u32> }
  where buckets.size >= 1

// The table is filled in rounds, so that few entries are waiting at a time. In each, threads hash
// batches of groups, and then file the entries in separate parts of the table.
const groups_per_batch = 512
const batches_per_round = 16
const max_parts = 16
const prefetch_distance = 16

// An entry in the low half, and its bucket in the high half.
type Filing = u64

fn bucket_for(filing: Filing) -> Int { Int(filing >> 32) }

pub fn FormTable.new(groups: [Group], word_count: Size) -> FormTable fails TooLarge {
  form_count = groups.sum(group => group.opening.shapes(2).count_ones())
  tag_bits = tag_bits_for(word_count, form_count)
  bucket_count = form_count / entries_per_bucket + 1
  part_bits = max((bucket_count / max_parts).bit_width(), 10)
  part_count = bucket_count.ceil_div(1 << part_bits)

  var buckets = List<Row>.filled(bucket_count, [0; lanes])
  var left_over = List.filled(part_count, List<Filing>())

  // A fresh page that is read before it's written faults twice.
  buckets.parallel_chunks(1 << part_bits, (_, edit part) => part.fill([0; lanes]))

  for round in groups.chunks(groups_per_batch * batches_per_round) {
    batches = parallel.map(round.chunks(groups_per_batch).list(), batch => {
      filings_by_part(batch, bucket_count, part_bits, tag_bits)
    })

    parallel.each_index(part_count, part => {
      edit its_buckets = buckets.chunk_up_to(part, 1 << part_bits)
      edit its_left_over = left_over[part]
      for batch in batches {
        file_in(batch[part], edit its_buckets, part << part_bits, edit its_left_over, tag_bits)
      }
    })
  }

  left_over.parallel_each((_, edit filings) => numbers.sort_u64s(edit filings))
  overflow = make_overflow(left_over, edit buckets)
  FormTable { tag_bits, buckets, overflow }
}

simd fn filings_by_part(
  groups: [Group],
  bucket_count: Size,
  part_bits: Int,
  tag_bits: TagBits,
) -> List<List<Filing>> {
  var parts = List.filled(bucket_count.ceil_div(1 << part_bits), List<Filing>())
  expected = groups.size * shape_count / parts.size
  for edit part in parts { part.reserve(expected) }
  for group in groups {
    var shapes = group.opening.shapes(2)
    for _ in 0..shapes.count_ones() {
      shape = take_lowest(edit shapes)
      hash = group.opening.form_hash(shape)
      bucket = bucket_of(hash, bucket_count)
      parts[bucket >> part_bits].push((u64(bucket) << 32) | pack(hash, shape, group.id, tag_bits))
    }
  }

  parts
}

// `part` starts at bucket `first`. What doesn't fit is added to `left_over`.
fn file_in(
  filings: [Filing],
  edit part: [Row],
  first: Size,
  edit left_over: List<Filing>,
  tag_bits: TagBits,
) {
  for at, filing in filings {
    part.prefetch(bucket_for(filings[min(at + prefetch_distance, filings.size - 1)]) - first)
    edit bucket = part[bucket_for(filing) - first]
    entry = u32.wrap(filing)
    if bucket[tail] < slots {
      bucket[bucket[tail]] = entry
      bucket[tail] += 1
    } else {
      bucket[filter] |= filter_bit(entry, tag_bits)
      left_over.push(filing)
    }
  }
}

// Each list has to be sorted.
fn make_overflow(take left_over: List<List<Filing>>, edit buckets: [Row]) -> List<u32> {
  var overflow = List<u32>()
  overflow.reserve_exact(left_over.sum(filings => filings.size) + buckets.size + lanes)
  for filings in take left_over {
    for run in filings.chunks_by(bucket_for) {
      buckets[bucket_for(run[0])][tail] = u32(slots + overflow.size)
      overflow.push(u32(run.size))
      for filing in run { overflow.push(u32.wrap(filing)) }
    }
  }

  overflow.grow_by(lanes, 0)
  overflow
}

// `at` is the form's bucket, and later its run in `overflow`.
data Probe { fingerprint: u32 = 0, partners: Shapes = 0, at: u32 = 0 }

// Visits each group that may have a word within `limit` edits of a word with this opening, and
// perhaps a few others. A group may come more than once.
pub inline fn FormTable.each_candidate(self, opening: Opening, limit: Edits, visit: fn(u32)) {
  // Going through the probes in stages lets their cache misses overlap.
  var probes = [Probe {}; shape_count], count: Size = 0
  var shapes = opening.shapes(limit)
  for _ in 0..shapes.count_ones() {
    shape = take_lowest(edit shapes)
    hash = opening.form_hash(shape)
    at = bucket_of(hash, @buckets.size)
    @buckets.prefetch(at)
    probes[count] = Probe {
      fingerprint: fingerprint(hash),
      partners: partners(shape, limit, @tag_bits),
      at: u32(at),
    }

    count += 1
  }

  var unfinished: Size = 0
  for next in 0..count {
    probe = probes[next]
    bucket = @buckets[probe.at]
    if bucket[filter] & filter_bit(probe.fingerprint, @tag_bits) != 0 {
      @overflow.prefetch(bucket[tail] - slots)
      probes[unfinished] = Probe { ..probe, at: bucket[tail] - slots }
      unfinished += 1
    }

    @each_match(bucket, lanes_below(min(bucket[tail], slots)), probe, visit)
  }

  for probe in probes[..unfinished] {
    last = Int(probe.at) + @overflow[probe.at]
    for row in probe.at / lanes + 1..=last / lanes { @overflow.prefetch(row * lanes) }
  }

  for probe in probes[..unfinished] {
    (start, end) = (Int(probe.at) + 1, Int(probe.at) + 1 + @overflow[probe.at])
    for first in start / lanes * lanes..end by lanes {
      in_run = lanes_below(min(end - first, lanes)) & ~lanes_below(max(start - first, 0))
      @each_match(@overflow[first..first + lanes], in_run, probe, visit)
    }
  }
}

fn lanes_below(count: Int) -> u32 { (u32(1) << count) - 1 }

// Visits the groups that match, in those lanes of the row that have a bit in `used`.
inline fn FormTable.each_match(self, row: [u32], used: u32, probe: Probe, visit: fn(u32)) {
  require row.size == lanes

  var hits = used & masks.bitmask_x16(lane => is_match(row[lane], probe, @tag_bits))
  while hits != 0 {
    visit(id_of(row[hits.trailing_zeros()], @tag_bits))
    hits &= hits - 1
  }
}

pub fn FormTable.byte_count(self) -> Int { 4 * (lanes * @buckets.size + @overflow.size) }

fn tag_bits_for(word_count: Size, form_count: Int) -> TagBits fails TooLarge {
  claim fails == (word_count >= 1 << 30 or form_count >= 1 << 32)
  claim if succeeds { word_count < 1 << (32 - result) }

  if form_count > u32.max_value() { fail TooLarge {} }
  TagBits.of(32 - max(u64(word_count).bit_width(), 1)) else fail TooLarge {}
}

fn bucket_of(hash: u64, bucket_count: Size) -> Int { Int(hash.mul_high(u64(bucket_count))) }

// The largest vocabularies have no room for a whole shape, and have to try them all.
fn partners(shape: Shape, limit: Edits, tag_bits: TagBits) -> Shapes {
  if tag_bits < shape_bits { (1 << shape_count) - 1 } else { forms.partners(shape, limit) }
}

fn fingerprint(hash: u64) -> u32 { u32.wrap(hash) <<% shape_bits }

fn tag_mask(tag_bits: TagBits) -> u32 { (u32(1) << tag_bits) - 1 }

fn filter_bit(entry: u32, tag_bits: TagBits) -> u32 {
  u32(1) << (((entry & tag_mask(tag_bits)) >> shape_bits) % 32)
}

fn pack(hash: u64, shape: Shape, id: u32, tag_bits: TagBits) -> u32 {
  require id < 1 << (32 - tag_bits)

  // A search for this hash gets the id back, if it accepts the shape.
  claim id_of(result, tag_bits) == id
  claim every partners: Shapes {
    if tag_bits >= shape_bits {
      is_match(result, Probe { fingerprint: fingerprint(hash), partners }, tag_bits)
        == ((partners >> shape) & 1 != 0)
    }
  }

  (id << tag_bits) | ((fingerprint(hash) | u32(shape)) & tag_mask(tag_bits))
}

// What's left of the tag is a shape if the fingerprints are equal, and otherwise is too large.
inline fn is_match(entry: u32, probe: Probe, tag_bits: TagBits) -> Bool {
  shape = min((entry ^ probe.fingerprint) & tag_mask(tag_bits), 31)
  (probe.partners >> shape) & 1 != 0
}

fn id_of(entry: u32, tag_bits: TagBits) -> u32 { entry >> tag_bits }
