// Builds the table of forms.

part of form_table

// The table is filled in rounds, so that few entries are waiting at a time. In each, threads hash
// batches of groups, and then file the entries in separate parts of the table.
const groups_per_batch = 512
const batches_per_round = 16
const max_parts = 16
const prefetch_distance = 16

// An entry in the low half, and its bucket in the high half.
type Filing = u64

fn bucket_for(filing: Filing) -> Int { Int(filing >> 32) }

inline fn Layout.filing(self, group: Group, shape: Shape) -> Filing {
  spec its_hash = group.opening.form_hash(shape)

  require group.id < @word_count
  claim bucket_for(result) == @bucket_of(its_hash)
  claim u32.wrap(result) == pack(its_hash, shape, group.id, @tag_bits)

  hash = group.opening.form_hash(shape)
  (u64(@bucket_of(hash)) << 32) | pack(hash, shape, group.id, @tag_bits)
}

pub fn FormTable.new(groups: [Group], word_count: Size) -> FormTable fails TooLarge {
  proved require every group in groups { group.id < word_count }
  claim if succeeds {
    result.word_count() == word_count and every group in groups { result.has(group) }
  }

  claim if word_count < 1 << 30 and groups.size * shape_count < 1 << 32 { succeeds }
  claim never panics except [overflow_number]

  layout = Layout.new(groups, word_count)
  var buckets = empty_buckets(layout)
  var left_over = List.filled(layout.part_count(), List<Filing>())
  var first: Size = 0
  while first < groups.size {
    invariant every at in 0..first { keep_group(buckets, left_over, layout, groups[at]) }

    round = groups[first..].first_items(groups_per_batch * batches_per_round)
    file_round(round, layout, edit buckets, edit left_over)
    first += round.size
  }

  finish(buckets, left_over, layout)
}

fn Layout.new(groups: [Group], word_count: Size) -> Layout fails TooLarge {
  claim if succeeds { result.word_count == word_count }
  claim if word_count < 1 << 30 and groups.size * shape_count < 1 << 32 { succeeds }
  claim never panics

  form_count = groups.sum(group => group.opening.shapes(2).count_ones())
  tag_bits = tag_bits_for(word_count, form_count)
  bucket_count = form_count / entries_per_bucket + 1
  part_bits = max((bucket_count / max_parts).bit_width(), 10)
  Layout { word_count, tag_bits, bucket_count, part_bits }
}

fn empty_buckets(layout: Layout) -> List<Row> {
  claim result.size == layout.bucket_count and every bucket in result { bucket == [0; lanes] }
  claim never panics

  var buckets = List<Row>.filled(layout.bucket_count, [0; lanes])

  // A fresh page that is read before it's written faults twice.
  buckets.parallel_chunks(1 << layout.part_bits, (_, edit part) => part.fill([0; lanes]))
  buckets
}

// A batch's filings, with a list for each part.
type Batch = List<List<Filing>>

fn file_round(
  groups: [Group],
  layout: Layout,
  edit buckets: [Row],
  edit left_over: [List<Filing>],
) {
  proved require every group in groups { group.id < layout.word_count }
  proved require are_filling(buckets, left_over, layout)
  claim are_filling(buckets, left_over, layout)
  claim every group in groups { keep_group(buckets, left_over, layout, group) }
  claim every filing: Filing {
    if keep(old buckets, old left_over, layout, filing) { keep(buckets, left_over, layout, filing) }
  }

  batches = batches_of(groups, layout)
  file_batches(batches, layout, edit buckets, edit left_over)
}

fn batches_of(groups: [Group], layout: Layout) -> List<Batch> {
  proved require every group in groups { group.id < layout.word_count }
  claim every batch in result { is_by_part(batch, layout) }
  claim every at, group in groups {
    result.get(at / groups_per_batch) is some(batch) and is_in_batch(group, batch, layout)
  }

  claim never panics

  parallel.filled_by(groups.size.ceil_div(groups_per_batch), number => {
    first = number * groups_per_batch
    batch_of(groups, first, min(first + groups_per_batch, groups.size), layout)
  })
}

simd fn batch_of(groups: [Group], first: Int, end: Int, layout: Layout) -> Batch {
  require 0 <= first <= end <= groups.size
  claim is_by_part(result, layout)
  claim every at in first..end { is_in_batch(groups[at], result, layout) }

  expected = (end - first) * shape_count / layout.part_count()
  var parts = List.filled_by(layout.part_count(), _ => with_room_for(expected))
  for at in first..end {
    invariant is_by_part(parts, layout)
    invariant every done in first..at { is_in_batch(groups[done], parts, layout) }

    add_group(groups[at], layout, edit parts)
  }

  parts
}

fn with_room_for(count: Int) -> List<Filing> {
  claim result.is_empty()

  var filings = List<Filing>()
  filings.reserve(count)
  filings
}

inline fn add_group(group: Group, layout: Layout, edit parts: [List<Filing>]) {
  require group.id < layout.word_count
  proved require is_by_part(parts, layout)
  claim is_by_part(parts, layout) and is_in_batch(group, parts, layout)
  claim every filing: Filing {
    if is_listed(filing, old parts, layout) { is_listed(filing, parts, layout) }
  }

  claim never panics

  var shapes = group.opening.shapes(2)
  count = shapes.count_ones()
  for _done in 0..count {
    invariant shapes.count_ones() == count - _done and shapes < 1 << shape_count

    invariant every shape in 0..shape_count {
      if has_bit(group.opening.shapes(2), shape) and not has_bit(shapes, shape) {
        is_listed(layout.filing(group, shape), parts, layout)
      }
    }

    add_filing(layout.filing(group, take_lowest(edit shapes)), layout, edit parts)
  }
}

inline fn add_filing(filing: Filing, layout: Layout, edit parts: [List<Filing>]) {
  proved require is_by_part(parts, layout) and layout.allows(filing)
  claim is_by_part(parts, layout) and is_listed(filing, parts, layout)
  claim every other: Filing {
    if is_listed(other, old parts, layout) { is_listed(other, parts, layout) }
  }

  parts[bucket_for(filing) >> layout.part_bits].push(filing)
}

fn file_batches(
  batches: [Batch],
  layout: Layout,
  edit buckets: [Row],
  edit left_over: [List<Filing>],
) {
  proved require are_filling(buckets, left_over, layout)
  proved require every batch in batches { is_by_part(batch, layout) }
  claim are_filling(buckets, left_over, layout)
  claim every filing: Filing {
    if keep(old buckets, old left_over, layout, filing) or is_in_any(filing, batches, layout) {
      keep(buckets, left_over, layout, filing)
    }
  }

  claim never panics

  parallel.each_index(layout.part_count(), number => {
    invariant are_filling(buckets, left_over, layout)
    invariant every filing: Filing {
      if keep(old buckets, old left_over, layout, filing)
          or (is_in_any(filing, batches, layout) and layout.part_of(bucket_for(filing)) < number) {
        keep(buckets, left_over, layout, filing)
      }
    }

    proof part_is_a_chunk(layout, number)
    edit part = buckets.chunk_up_to(number, 1 << layout.part_bits)
    fill_part(batches, layout, number, edit part, edit left_over[number])
  })
}

fn fill_part(
  batches: [Batch],
  layout: Layout,
  number: Int,
  edit part: [Row],
  edit left_over: List<Filing>,
) {
  spec first = layout.part_start(number)
  spec was_filling = is_filling_part(old part, number, old left_over, layout)
    and every batch in batches { is_by_part(batch, layout) }

  claim if was_filling { is_filling_part(part, number, left_over, layout) }
  claim if was_filling {
    every filing: Filing {
      if part_keeps(old part, first, old left_over, filing)
          or (is_in_any(filing, batches, layout) and layout.part_of(bucket_for(filing)) == number) {
        part_keeps(part, first, left_over, filing)
      }
    }
  }

  for _done, batch in batches {
    invariant if was_filling { is_filling_part(part, number, left_over, layout) }
    invariant if was_filling {
      every filing: Filing {
        if part_keeps(old part, first, old left_over, filing)
            or (is_in_any(filing, batches[.._done], layout)
              and layout.part_of(bucket_for(filing)) == number) {
          part_keeps(part, first, left_over, filing)
        }
      }
    }

    file_in(batch[number], layout, number, edit part, edit left_over)
  }
}

// What doesn't fit is added to `left_over`.
fn file_in(
  filings: [Filing],
  layout: Layout,
  number: Int,
  edit part: [Row],
  edit left_over: List<Filing>,
) {
  spec start = layout.part_start(number)
  spec was_filling = is_filling_part(old part, number, old left_over, layout)
    and are_in_part(filings, number, layout)

  claim if was_filling { is_filling_part(part, number, left_over, layout) }
  claim every filing: Filing {
    if was_filling and (part_keeps(old part, start, old left_over, filing) or filings.has(filing)) {
      part_keeps(part, start, left_over, filing)
    }
  }

  first = number << layout.part_bits
  prove first == start
  for at, filing in filings {
    invariant if was_filling { is_filling_part(part, number, left_over, layout) }
    invariant every other: Filing {
      if was_filling
          and (part_keeps(old part, start, old left_over, other) or filings[..at].has(other)) {
        part_keeps(part, start, left_over, other)
      }
    }

    part.prefetch(bucket_for(filings[min(at + prefetch_distance, filings.size - 1)]) - first)
    file_one(filing, layout, edit part[bucket_for(filing) - first], edit left_over)
  }
}

inline fn file_one(filing: Filing, layout: Layout, edit bucket: Row, edit left_over: List<Filing>) {
  claim left_over == old left_over or left_over == old left_over + [filing]
  claim is_in_row(u32.wrap(filing), bucket) or left_over.has(filing)
  claim every entry: u32 {
    if is_in_row(entry, old bucket) { is_in_row(entry, bucket) }
  }

  claim if layout.allows(filing)
      and is_filling(old bucket, bucket_for(filing), old left_over, layout) {
    is_filling(bucket, bucket_for(filing), left_over, layout)
  }

  claim every other: Row {
    every at: Int {
      if at != bucket_for(filing) and is_filling(other, at, old left_over, layout) {
        is_filling(other, at, left_over, layout)
      }
    }
  }

  entry = u32.wrap(filing)
  if bucket[tail] < slots {
    bucket[bucket[tail]] = entry
    bucket[tail] += 1
  } else {
    bucket[filter] |= filter_bit(entry, layout.tag_bits)
    left_over.push(filing)
  }
}

// Moves what didn't fit to the overflow.
fn finish(
  take buckets: List<Row>,
  take left_over: List<List<Filing>>,
  layout: Layout,
) -> FormTable {
  proved require are_filling(buckets, left_over, layout)
  claim result.layout == layout
  claim every filing: Filing {
    if keep(buckets, left_over, layout, filing) { result.holds(filing) }
  }

  claim never panics except [overflow_number]

  spec (filled, unsorted) = (buckets, left_over)
  sort_each(edit left_over)
  overflow = make_overflow(left_over, layout, edit buckets)
  prove every at, bucket in buckets { is_finished(bucket, overflow, layout) } by {
    overflow_finishes_the_bucket(
      filled[at],
      bucket,
      at,
      unsorted[layout.part_of(at)],
      overflow,
      layout,
    )
  }

  FormTable { layout, buckets, overflow }
}

fn sort_each(edit lists: [List<Filing>]) {
  claim every at, filings in lists { is_sorting_of(filings, (old lists)[at]) }

  lists.parallel_each((_, edit filings) => sort_by_bucket(edit filings))
}

fn sort_by_bucket(edit filings: [Filing]) {
  claim is_sorting_of(filings, old filings)

  numbers.sort_u64s(edit filings)
}

fn make_overflow(
  take left_over: List<List<Filing>>,
  layout: Layout,
  edit buckets: [Row],
) -> List<u32> {
  proved require buckets.size == layout.bucket_count and is_by_part(left_over, layout)
  proved require every filings in left_over { is_in_bucket_order(filings) }
  claim every at, bucket in buckets {
    has_just_a_new_tail(bucket, (old buckets)[at], at, left_over[layout.part_of(at)])
  }

  claim every filings in left_over {
    every filing in filings {
      is_in_run(filing, buckets[bucket_for(filing)][tail], result, lanes, layout)
    }
  }

  spec lists = left_over
  var overflow = List<u32>()
  overflow.reserve_exact(overflow_room(left_over) + buckets.size + lanes)
  for _number, filings in take left_over {
    invariant every done in 0.._number {
      every filing in lists[done] {
        is_in_run(filing, buckets[bucket_for(filing)][tail], overflow, 0, layout)
      }
    }

    add_runs(filings, layout, edit buckets, edit overflow)
  }

  overflow.grow_by(lanes, 0)
  overflow
}

fn overflow_room(left_over: [List<Filing>]) -> Int {
  proved require left_over.size <= 1 << 29
  claim 0 <= result <= 1 << 61

  left_over.sum(filings => Int(overflow_number(filings.size)))
}

// Adds a run for each bucket that these filings are for.
fn add_runs(filings: [Filing], layout: Layout, edit buckets: [Row], edit overflow: List<u32>) {
  proved require buckets.size == layout.bucket_count and is_in_bucket_order(filings)
  proved require every filing in filings { layout.allows(filing) }
  claim every at, bucket in buckets { has_just_a_new_tail(bucket, (old buckets)[at], at, filings) }
  claim every filing in filings {
    is_in_run(filing, buckets[bucket_for(filing)][tail], overflow, 0, layout)
  }

  claim keeps_runs(old overflow, overflow, 0, layout)

  var first: Size = 0
  while first < filings.size {
    invariant first == 0
      or first == filings.size
      or bucket_for(filings[first - 1]) < bucket_for(filings[first])

    bucket = bucket_for(filings[first])
    end = run_end(first, filings.size, at => bucket_for(filings[at]) == bucket)
    buckets[bucket][tail] = add_run(filings[first..end], layout, edit overflow)
    first = end
  }
}

// Returns the tail for the run's bucket.
inline fn add_run(filings: [Filing], _layout: Layout, edit overflow: List<u32>) -> u32 {
  proved require every filing in filings { _layout.allows(filing) }
  claim every filing in filings { is_in_run(filing, result, overflow, 0, _layout) }
  claim keeps_runs(old overflow, overflow, 0, _layout)

  start = overflow.size
  overflow.push(overflow_number(filings.size))
  for _done, filing in filings {
    invariant overflow.size == start + 1 + _done and overflow[start] == filings.size

    overflow.push(u32.wrap(filing))
  }

  overflow_number(slots + start)
}

// A size or a position in the overflow fits, since there are under 2^32 forms and a bucket only has
// a run once it's full. That isn't proved, so this is the one guard that `Vocabulary.new` allows.
pub fn overflow_number(number: Int) -> u32 { u32(number) }
