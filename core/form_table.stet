// The flat table that files each group of words under the hashes of its forms. A group is the words
// with one opening, and goes by the id of its first.
//
// It stores no form and no whole hash. The top of a hash chooses a bucket, and an entry is one u32:
//
//     | word id | fingerprint: the hash's own bits | the form's shape: 5 bits |
//
// The last two are the tag, which has the bits that the ids don't need. Two forms that collide only
// cost a wasted candidate, since the caller checks each one.

import masks
import parallel
import sorted/numbers
import ./bits { take_lowest }
import ./distance { Edits }
import ./forms { Opening, Shape, Shapes, shape_count }
import ./runs { run_end }

part proofs/form_table

// The vocabulary doesn't fit the table's 32-bit entries and offsets.
pub data TooLarge {}

pub TooLarge is Shown {
  fn text(self) -> LogLine {
    "a vocabulary must have under 2^30 words and 2^32 shortened forms"
  }
}

pub data Group { opening: Opening, id: u32 }

type TagBits = Int where 2 <= it <= 31
const shape_bits = 5

// A row is one cache line, so most probes miss the cache just once.
const lanes = 16
type Row = [u32; lanes]

// A bucket is a row of entries, and then two numbers. The filter has a bit for the fingerprint of
// each entry that didn't fit. The tail is how many entries there are, or if they didn't all fit,
// `slots` plus where the rest are in `overflow`.
const slots = 14
const filter = 14
const tail = 15

const entries_per_bucket = 12

// In `overflow`, each run of entries comes after its size. It has a row of lanes to spare at its
// end.
pub type FormTable { layout: Layout, buckets: List<Row>, overflow: List<u32> }
  where buckets.size == layout.bucket_count
  claim every bucket in @buckets { is_finished(bucket, @overflow, @layout) }

// The buckets are in parts of 2^part_bits, which separate threads fill.
data Layout { word_count: Size, tag_bits: TagBits, bucket_count: BucketCount, part_bits: PartBits }
  where word_count < 1 << (32 - tag_bits)

type BucketCount = Int where 1 <= it < 1 << 29
type PartBits = Int where 10 <= it <= 29

fn Layout.part_count(self) -> Size { ((@bucket_count - 1) >> @part_bits) + 1 }

fn Layout.bucket_of(self, hash: u64) -> Int { bits.scale(hash, @bucket_count) }

pub spec fn FormTable.word_count(self) -> Int { @layout.word_count }

// Each of the group's forms has an entry where a search for its hash will look.
pub spec fn FormTable.has(self, group: Group) -> Bool {
  opaque

  group.id < @layout.word_count and every shape in 0..shape_count {
    if has_bit(group.opening.shapes(2), shape) { @holds(@layout.filing(group, shape)) }
  }
}

// The table is filled in rounds, so that few entries are waiting at a time. In each, threads hash
// batches of groups, and then file the entries in separate parts of the table.
const groups_per_batch = 512
const batches_per_round = 16
const max_parts = 16
const prefetch_distance = 16

// An entry in the low half, and its bucket in the high half.
type Filing = u64

fn bucket_for(filing: Filing) -> Int { Int(filing >> 32) }

inline fn Layout.filing(self, group: Group, shape: Shape) -> Filing {
  spec its_hash = group.opening.form_hash(shape)

  require group.id < @word_count
  claim bucket_for(result) == @bucket_of(its_hash)
  claim u32.wrap(result) == pack(its_hash, shape, group.id, @tag_bits)

  hash = group.opening.form_hash(shape)
  (u64(@bucket_of(hash)) << 32) | pack(hash, shape, group.id, @tag_bits)
}

pub fn FormTable.new(groups: [Group], word_count: Size) -> FormTable fails TooLarge {
  proved require every group in groups { group.id < word_count }
  claim if succeeds {
    result.word_count() == word_count and every group in groups { result.has(group) }
  }

  claim if word_count < 1 << 30 and groups.size * shape_count < 1 << 32 { succeeds }
  claim never panics except [overflow_number]

  layout = Layout.new(groups, word_count)
  var buckets = empty_buckets(layout)
  var left_over = List.filled(layout.part_count(), List<Filing>())
  var first: Size = 0
  while first < groups.size {
    invariant every at in 0..first { keep_group(buckets, left_over, layout, groups[at]) }

    round = groups[first..].first_items(groups_per_batch * batches_per_round)
    file_round(round, layout, edit buckets, edit left_over)
    first += round.size
  }

  finish(buckets, left_over, layout)
}

fn Layout.new(groups: [Group], word_count: Size) -> Layout fails TooLarge {
  claim if succeeds { result.word_count == word_count }
  claim if word_count < 1 << 30 and groups.size * shape_count < 1 << 32 { succeeds }
  claim never panics

  form_count = groups.sum(group => group.opening.shapes(2).count_ones())
  tag_bits = tag_bits_for(word_count, form_count)
  bucket_count = form_count / entries_per_bucket + 1
  part_bits = max((bucket_count / max_parts).bit_width(), 10)
  Layout { word_count, tag_bits, bucket_count, part_bits }
}

fn empty_buckets(layout: Layout) -> List<Row> {
  claim result.size == layout.bucket_count and every bucket in result { bucket == [0; lanes] }
  claim never panics

  var buckets = List<Row>.filled(layout.bucket_count, [0; lanes])

  // A fresh page that is read before it's written faults twice.
  buckets.parallel_chunks(1 << layout.part_bits, (_, edit part) => part.fill([0; lanes]))
  buckets
}

// A batch's filings, with a list for each part.
type Batch = List<List<Filing>>

fn file_round(
  groups: [Group],
  layout: Layout,
  edit buckets: [Row],
  edit left_over: [List<Filing>],
) {
  proved require every group in groups { group.id < layout.word_count }
  proved require are_filling(buckets, left_over, layout)
  claim are_filling(buckets, left_over, layout)
  claim every group in groups { keep_group(buckets, left_over, layout, group) }
  claim every filing: Filing {
    if keep(old buckets, old left_over, layout, filing) { keep(buckets, left_over, layout, filing) }
  }

  batches = batches_of(groups, layout)
  file_batches(batches, layout, edit buckets, edit left_over)
}

fn batches_of(groups: [Group], layout: Layout) -> List<Batch> {
  proved require every group in groups { group.id < layout.word_count }
  claim every batch in result { is_by_part(batch, layout) }
  claim every at, group in groups {
    result.get(at / groups_per_batch) is some(batch) and is_in_batch(group, batch, layout)
  }

  claim never panics

  parallel.filled_by(groups.size.ceil_div(groups_per_batch), number => {
    first = number * groups_per_batch
    batch_of(groups, first, min(first + groups_per_batch, groups.size), layout)
  })
}

simd fn batch_of(groups: [Group], first: Int, end: Int, layout: Layout) -> Batch {
  require 0 <= first <= end <= groups.size
  claim is_by_part(result, layout)
  claim every at in first..end { is_in_batch(groups[at], result, layout) }

  expected = (end - first) * shape_count / layout.part_count()
  var parts = List.filled_by(layout.part_count(), _ => with_room_for(expected))
  for at in first..end {
    invariant is_by_part(parts, layout)
    invariant every done in first..at { is_in_batch(groups[done], parts, layout) }

    add_group(groups[at], layout, edit parts)
  }

  parts
}

fn with_room_for(count: Int) -> List<Filing> {
  claim result.is_empty()

  var filings = List<Filing>()
  filings.reserve(count)
  filings
}

inline fn add_group(group: Group, layout: Layout, edit parts: [List<Filing>]) {
  require group.id < layout.word_count
  proved require is_by_part(parts, layout)
  claim is_by_part(parts, layout) and is_in_batch(group, parts, layout)
  claim every filing: Filing {
    if is_listed(filing, old parts, layout) { is_listed(filing, parts, layout) }
  }

  claim never panics

  var shapes = group.opening.shapes(2)
  count = shapes.count_ones()
  for _done in 0..count {
    invariant shapes.count_ones() == count - _done and shapes < 1 << shape_count

    invariant every shape in 0..shape_count {
      if has_bit(group.opening.shapes(2), shape) and not has_bit(shapes, shape) {
        is_listed(layout.filing(group, shape), parts, layout)
      }
    }

    add_filing(layout.filing(group, take_lowest(edit shapes)), layout, edit parts)
  }
}

inline fn add_filing(filing: Filing, layout: Layout, edit parts: [List<Filing>]) {
  proved require is_by_part(parts, layout) and layout.allows(filing)
  claim is_by_part(parts, layout) and is_listed(filing, parts, layout)
  claim every other: Filing {
    if is_listed(other, old parts, layout) { is_listed(other, parts, layout) }
  }

  parts[bucket_for(filing) >> layout.part_bits].push(filing)
}

fn file_batches(
  batches: [Batch],
  layout: Layout,
  edit buckets: [Row],
  edit left_over: [List<Filing>],
) {
  proved require are_filling(buckets, left_over, layout)
  proved require every batch in batches { is_by_part(batch, layout) }
  claim are_filling(buckets, left_over, layout)
  claim every filing: Filing {
    if keep(old buckets, old left_over, layout, filing) or is_in_any(filing, batches, layout) {
      keep(buckets, left_over, layout, filing)
    }
  }

  claim never panics

  parallel.each_index(layout.part_count(), number => {
    invariant are_filling(buckets, left_over, layout)
    invariant every filing: Filing {
      if keep(old buckets, old left_over, layout, filing)
          or (is_in_any(filing, batches, layout) and layout.part_of(bucket_for(filing)) < number) {
        keep(buckets, left_over, layout, filing)
      }
    }

    proof part_is_a_chunk(layout, number)
    edit part = buckets.chunk_up_to(number, 1 << layout.part_bits)
    fill_part(batches, layout, number, edit part, edit left_over[number])
  })
}

fn fill_part(
  batches: [Batch],
  layout: Layout,
  number: Int,
  edit part: [Row],
  edit left_over: List<Filing>,
) {
  spec first = layout.part_start(number)
  spec was_filling = is_filling_part(old part, number, old left_over, layout)
    and every batch in batches { is_by_part(batch, layout) }

  claim if was_filling { is_filling_part(part, number, left_over, layout) }
  claim if was_filling {
    every filing: Filing {
      if part_keeps(old part, first, old left_over, filing)
          or (is_in_any(filing, batches, layout) and layout.part_of(bucket_for(filing)) == number) {
        part_keeps(part, first, left_over, filing)
      }
    }
  }

  for _done, batch in batches {
    invariant if was_filling { is_filling_part(part, number, left_over, layout) }
    invariant if was_filling {
      every filing: Filing {
        if part_keeps(old part, first, old left_over, filing)
            or (is_in_any(filing, batches[.._done], layout)
              and layout.part_of(bucket_for(filing)) == number) {
          part_keeps(part, first, left_over, filing)
        }
      }
    }

    file_in(batch[number], layout, number, edit part, edit left_over)
  }
}

// What doesn't fit is added to `left_over`.
fn file_in(
  filings: [Filing],
  layout: Layout,
  number: Int,
  edit part: [Row],
  edit left_over: List<Filing>,
) {
  spec start = layout.part_start(number)
  spec was_filling = is_filling_part(old part, number, old left_over, layout)
    and are_in_part(filings, number, layout)

  claim if was_filling { is_filling_part(part, number, left_over, layout) }
  claim every filing: Filing {
    if was_filling and (part_keeps(old part, start, old left_over, filing) or filings.has(filing)) {
      part_keeps(part, start, left_over, filing)
    }
  }

  first = number << layout.part_bits
  prove first == start
  for at, filing in filings {
    invariant if was_filling { is_filling_part(part, number, left_over, layout) }
    invariant every other: Filing {
      if was_filling
          and (part_keeps(old part, start, old left_over, other) or filings[..at].has(other)) {
        part_keeps(part, start, left_over, other)
      }
    }

    part.prefetch(bucket_for(filings[min(at + prefetch_distance, filings.size - 1)]) - first)
    file_one(filing, layout, edit part[bucket_for(filing) - first], edit left_over)
  }
}

inline fn file_one(filing: Filing, layout: Layout, edit bucket: Row, edit left_over: List<Filing>) {
  claim left_over == old left_over or left_over == old left_over + [filing]
  claim is_in_row(u32.wrap(filing), bucket) or left_over.has(filing)
  claim every entry: u32 {
    if is_in_row(entry, old bucket) { is_in_row(entry, bucket) }
  }

  claim if layout.allows(filing)
      and is_filling(old bucket, bucket_for(filing), old left_over, layout) {
    is_filling(bucket, bucket_for(filing), left_over, layout)
  }

  claim every other: Row {
    every at: Int {
      if at != bucket_for(filing) and is_filling(other, at, old left_over, layout) {
        is_filling(other, at, left_over, layout)
      }
    }
  }

  entry = u32.wrap(filing)
  if bucket[tail] < slots {
    bucket[bucket[tail]] = entry
    bucket[tail] += 1
  } else {
    bucket[filter] |= filter_bit(entry, layout.tag_bits)
    left_over.push(filing)
  }
}

// Moves what didn't fit to the overflow.
fn finish(
  take buckets: List<Row>,
  take left_over: List<List<Filing>>,
  layout: Layout,
) -> FormTable {
  proved require are_filling(buckets, left_over, layout)
  claim result.layout == layout
  claim every filing: Filing {
    if keep(buckets, left_over, layout, filing) { result.holds(filing) }
  }

  claim never panics except [overflow_number]

  spec (filled, unsorted) = (buckets, left_over)
  sort_each(edit left_over)
  overflow = make_overflow(left_over, layout, edit buckets)
  prove every at, bucket in buckets { is_finished(bucket, overflow, layout) } by {
    overflow_finishes_the_bucket(
      filled[at],
      bucket,
      at,
      unsorted[layout.part_of(at)],
      overflow,
      layout,
    )
  }

  FormTable { layout, buckets, overflow }
}

fn sort_each(edit lists: [List<Filing>]) {
  claim every at, filings in lists { is_sorting_of(filings, (old lists)[at]) }

  lists.parallel_each((_, edit filings) => sort_by_bucket(edit filings))
}

fn sort_by_bucket(edit filings: [Filing]) {
  claim is_sorting_of(filings, old filings)

  numbers.sort_u64s(edit filings)
}

fn make_overflow(
  take left_over: List<List<Filing>>,
  layout: Layout,
  edit buckets: [Row],
) -> List<u32> {
  proved require buckets.size == layout.bucket_count and is_by_part(left_over, layout)
  proved require every filings in left_over { is_in_bucket_order(filings) }
  claim every at, bucket in buckets {
    has_just_a_new_tail(bucket, (old buckets)[at], at, left_over[layout.part_of(at)])
  }

  claim every filings in left_over {
    every filing in filings {
      is_in_run(filing, buckets[bucket_for(filing)][tail], result, lanes, layout)
    }
  }

  spec lists = left_over
  var overflow = List<u32>()
  overflow.reserve_exact(overflow_room(left_over) + buckets.size + lanes)
  for _number, filings in take left_over {
    invariant every done in 0.._number {
      every filing in lists[done] {
        is_in_run(filing, buckets[bucket_for(filing)][tail], overflow, 0, layout)
      }
    }

    add_runs(filings, layout, edit buckets, edit overflow)
  }

  overflow.grow_by(lanes, 0)
  overflow
}

fn overflow_room(left_over: [List<Filing>]) -> Int {
  proved require left_over.size <= 1 << 29
  claim 0 <= result <= 1 << 61

  left_over.sum(filings => Int(overflow_number(filings.size)))
}

// Adds a run for each bucket that these filings are for.
fn add_runs(filings: [Filing], layout: Layout, edit buckets: [Row], edit overflow: List<u32>) {
  proved require buckets.size == layout.bucket_count and is_in_bucket_order(filings)
  proved require every filing in filings { layout.allows(filing) }
  claim every at, bucket in buckets { has_just_a_new_tail(bucket, (old buckets)[at], at, filings) }
  claim every filing in filings {
    is_in_run(filing, buckets[bucket_for(filing)][tail], overflow, 0, layout)
  }

  claim keeps_runs(old overflow, overflow, 0, layout)

  var first: Size = 0
  while first < filings.size {
    invariant first == 0
      or first == filings.size
      or bucket_for(filings[first - 1]) < bucket_for(filings[first])

    bucket = bucket_for(filings[first])
    end = run_end(first, filings.size, at => bucket_for(filings[at]) == bucket)
    buckets[bucket][tail] = add_run(filings[first..end], layout, edit overflow)
    first = end
  }
}

// Returns the tail for the run's bucket.
inline fn add_run(filings: [Filing], _layout: Layout, edit overflow: List<u32>) -> u32 {
  proved require every filing in filings { _layout.allows(filing) }
  claim every filing in filings { is_in_run(filing, result, overflow, 0, _layout) }
  claim keeps_runs(old overflow, overflow, 0, _layout)

  start = overflow.size
  overflow.push(overflow_number(filings.size))
  for _done, filing in filings {
    invariant overflow.size == start + 1 + _done and overflow[start] == filings.size

    overflow.push(u32.wrap(filing))
  }

  overflow_number(slots + start)
}

// A size or a position in the overflow fits, since there are under 2^32 forms and a bucket only has
// a run once it's full. That isn't proved, so this is the one guard that `Vocabulary.new` allows.
pub fn overflow_number(number: Int) -> u32 { u32(number) }

// `at` is the form's bucket, and later its run in `overflow`.
data Probe { fingerprint: u32 = 0, partners: Shapes = 0, at: u32 = 0 }

type Probes = [Probe; shape_count]

// `latest` has the last group that was found with each low byte, which catches most repeats.
type Found { ids: List<u32> = [], latest: [u32; 256] = [u32.max_value(); 256] }
  claim every id in @latest { id == u32.max_value() or @ids.has(id) }

inline fn Found.add(edit self, group: u32) {
  proved require group < u32.max_value()
  claim every id: u32 { @has(id) == (id == group or (old self).has(id)) }

  // Half of them are repeats, so a branch here would often be mispredicted.
  is_repeat = replace(edit @latest[group % 256], group) == group
  @ids.push(group)
  @ids.truncate(@ids.size - Int(is_repeat))
}

// Returns each group that may have a word within `limit` edits of a word with this opening, and
// perhaps a few others. A few may come twice. `prefetch` is given each one as soon as it's found.
pub inline fn FormTable.candidates(
  self,
  opening: Opening,
  limit: Edits,
  prefetch: fn(u32),
) -> List<u32> {
  claim every id in result { id < @word_count() }
  claim every group: Group {
    if @has(group) and opening.finds(group.opening, limit) { result.has(group.id) }
  }

  // Going through the probes in stages lets their cache misses overlap.
  var probes = [Probe {}; shape_count], found = Found {}
  found.ids.reserve(256)
  count = @start_probes(opening, limit, edit probes)
  unfinished = @probe_buckets(edit probes, count, edit found, prefetch)
  for probe in probes[..unfinished] {
    last = Int(probe.at) + @overflow[probe.at]
    for row in probe.at / lanes + 1..=last / lanes { @overflow.prefetch(row * lanes) }
  }

  spec in_buckets = found
  for next in 0..unfinished {
    invariant found.extends(in_buckets, @layout)
    invariant every done in 0..next { @has_probed_run(probes[done], found) }

    @probe_run(probes[next], edit found, prefetch)
  }

  proof probes_find_the_groups(self, opening, limit, found)
  prove every id in found.ids { found.has(id) }
  found.ids
}

inline fn FormTable.probe(self, opening: Opening, shape: Shape, limit: Edits) -> Probe {
  claim result.at < @buckets.size

  hash = opening.form_hash(shape)
  Probe {
    fingerprint: fingerprint(hash),
    partners: partners(shape, limit, @layout.tag_bits),
    at: u32(@layout.bucket_of(hash)),
  }
}

// Makes a probe for each form, and returns how many there are.
inline fn FormTable.start_probes(
  self,
  opening: Opening,
  limit: Edits,
  edit probes: Probes,
) -> Size {
  claim result <= shape_count and every at in 0..result { probes[at].at < @buckets.size }
  claim every shape in 0..shape_count {
    if has_bit(opening.shapes(limit), shape) {
      is_among(@probe(opening, shape, limit), probes, result)
    }
  }

  var shapes = opening.shapes(limit)
  count = shapes.count_ones()
  for next in 0..count {
    invariant shapes.count_ones() == count - next and shapes < 1 << shape_count
    invariant every at in 0..next { probes[at].at < @buckets.size }
    invariant every shape in 0..shape_count {
      if has_bit(opening.shapes(limit), shape) and not has_bit(shapes, shape) {
        is_among(@probe(opening, shape, limit), probes, next)
      }
    }

    probe = @probe(opening, take_lowest(edit shapes), limit)
    @buckets.prefetch(probe.at)
    probes[next] = probe
  }

  count
}

// Keeps just the probes that have to go on to the overflow, and returns how many there are.
inline fn FormTable.probe_buckets(
  self,
  edit probes: Probes,
  count: Size,
  edit found: Found,
  prefetch: fn(u32),
) -> Size {
  proved require count <= shape_count and every at in 0..count { probes[at].at < @buckets.size }
  claim result <= count
    and every at in 0..result { is_run(probes[at].at, @overflow, lanes, @layout) }
  claim found.extends(old found, @layout)
  claim every at in 0..count { @has_probed_bucket((old probes)[at], found, probes, result) }

  var unfinished: Size = 0
  for next in 0..count {
    invariant unfinished <= next and found.extends(old found, @layout)
    invariant every at in 0..unfinished { is_run(probes[at].at, @overflow, lanes, @layout) }
    invariant every at in 0..next {
      @has_probed_bucket((old probes)[at], found, probes, unfinished)
    }

    invariant every at in next..count { probes[at] == (old probes)[at] }

    probe = probes[next]
    bucket = @buckets[probe.at]
    if may_overflow(bucket, probe.fingerprint, @layout.tag_bits) {
      @overflow.prefetch(bucket[tail] - slots)
      probes[unfinished] = Probe { ..probe, at: bucket[tail] - slots }
      unfinished += 1
    }

    @probe_row(bucket, 0, min(bucket[tail], slots), probe, edit found, prefetch)
  }

  unfinished
}

inline fn FormTable.probe_run(self, probe: Probe, edit found: Found, prefetch: fn(u32)) {
  proved require is_run(probe.at, @overflow, lanes, @layout)
  claim found.extends(old found, @layout) and @has_probed_run(probe, found)

  (start, end) = (Int(probe.at) + 1, Int(probe.at) + 1 + @overflow[probe.at])
  var first = start / lanes * lanes
  while first < end {
    invariant found.has_matches(@overflow, start, min(first, end), probe, @layout)

    row = @overflow[first..first + lanes]
    @probe_row(row, max(start - first, 0), min(end - first, lanes), probe, edit found, prefetch)
    first += lanes
  }
}

// Adds the groups that match, in the row's lanes from `start` up to `end`.
inline fn FormTable.probe_row(
  self,
  row: [u32],
  start: Int,
  end: Int,
  probe: Probe,
  edit found: Found,
  prefetch: fn(u32),
) {
  require row.size == lanes
  proved require 0 <= start <= end <= lanes
    and every at in start..end { @layout.has_word_for(row[at]) }
  claim found.extends(old found, @layout) and found.has_matches(row, start, end, probe, @layout)

  var hits = hits_in(row, start, end, probe, @layout.tag_bits)
  while hits != 0 {
    invariant every at in 0..32 {
      if has_bit(hits, at) { start <= at < end }
    }

    invariant every at in start..end {
      has_bit(hits, at) or found.has_if_match(row[at], probe, @layout)
    }

    group = id_of(row[take_lowest(edit hits)], @layout.tag_bits)
    prefetch(group)
    found.add(group)
  }
}

inline fn hits_in(row: [u32], start: Int, end: Int, probe: Probe, tag_bits: TagBits) -> u32 {
  require row.size == lanes
  proved require 0 <= start <= end <= lanes
  claim every at in 0..32 {
    has_bit(result, at) == (start <= at < end and is_match(row[at], probe, tag_bits))
  }

  keep_lanes(masks.bitmask_x16(lane => is_match(row[lane], probe, tag_bits)), start, end)
}

inline fn keep_lanes(mask: u16, start: Int, end: Int) -> u32 {
  proved require 0 <= start <= end <= lanes
  claim every at in 0..32 {
    has_bit(result, at) == (start <= at < end and has_bit(mask, at))
  }

  lanes_below(end) & ~lanes_below(start) & mask
}

fn lanes_below(count: Int) -> u32 { (u32(1) << count) - 1 }

pub fn FormTable.byte_count(self) -> Int { 4 * (lanes * @buckets.size + @overflow.size) }

fn tag_bits_for(word_count: Size, form_count: Int) -> TagBits fails TooLarge {
  claim fails == (word_count >= 1 << 30 or form_count >= 1 << 32)
  claim if succeeds { word_count < 1 << (32 - result) }

  if form_count > u32.max_value() { fail TooLarge {} }
  TagBits.of(32 - max(u64(word_count).bit_width(), 1)) else fail TooLarge {}
}

// The largest vocabularies have no room for a whole shape, and have to try them all.
fn partners(shape: Shape, limit: Edits, tag_bits: TagBits) -> Shapes {
  if tag_bits < shape_bits { (1 << shape_count) - 1 } else { forms.partners(shape, limit) }
}

fn fingerprint(hash: u64) -> u32 { u32.wrap(hash) <<% shape_bits }

fn tag_mask(tag_bits: TagBits) -> u32 { (u32(1) << tag_bits) - 1 }

fn filter_bit(entry: u32, tag_bits: TagBits) -> u32 {
  u32(1) << (((entry & tag_mask(tag_bits)) >> shape_bits) % 32)
}

// Returns false if no entry with this one's fingerprint is in the bucket's overflow.
fn may_overflow(bucket: Row, entry: u32, tag_bits: TagBits) -> Bool {
  bucket[filter] & filter_bit(entry, tag_bits) != 0
}

fn pack(hash: u64, shape: Shape, id: u32, tag_bits: TagBits) -> u32 {
  require id < 1 << (32 - tag_bits)

  // A search for this hash gets the id back, if it accepts the shape.
  claim id_of(result, tag_bits) == id
  claim every partners: Shapes {
    if tag_bits >= shape_bits {
      is_match(result, Probe { fingerprint: fingerprint(hash), partners }, tag_bits)
        == ((partners >> shape) & 1 != 0)
    }
  }

  (id << tag_bits) | ((fingerprint(hash) | u32(shape)) & tag_mask(tag_bits))
}

// What's left of the tag is a shape if the fingerprints are equal, and otherwise is too large.
inline fn is_match(entry: u32, probe: Probe, tag_bits: TagBits) -> Bool {
  shape = min((entry ^ probe.fingerprint) & tag_mask(tag_bits), 31)
  (probe.partners >> shape) & 1 != 0
}

fn id_of(entry: u32, tag_bits: TagBits) -> u32 { entry >> tag_bits }
