part of form_table

spec fn Layout.part_of(self, bucket: Int) -> Int {
  opaque

  claim if 0 <= bucket < @bucket_count { 0 <= result < @part_count() } by { cases @part_bits }

  bucket >> @part_bits
}

spec fn Layout.part_start(self, number: Int) -> Int {
  opaque

  number << @part_bits
}

// The part has this many buckets.
spec fn Layout.is_part(self, number: Int, size: Int) -> Bool {
  first = @part_start(number)
  0 <= number < @part_count()
    and 0 <= first < first + size <= @bucket_count
    and every at in 0..@bucket_count { (@part_of(at) == number) == (first <= at < first + size) }
}

proof fn part_is_a_chunk(layout: Layout, number: Int) {
  spec first = layout.part_start(number)

  require 0 <= number < layout.part_count()

  claim first == number * (1 << layout.part_bits)
  claim layout.is_part(number, min(1 << layout.part_bits, layout.bucket_count - first))
}

spec fn Layout.has_word_for(self, entry: u32) -> Bool { id_of(entry, @tag_bits) < @word_count }

spec fn Layout.allows(self, filing: Filing) -> Bool {
  bucket_for(filing) < @bucket_count and @has_word_for(u32.wrap(filing))
}

spec fn are_in_part(filings: [Filing], number: Int, layout: Layout) -> Bool {
  every filing in filings {
    layout.allows(filing) and layout.part_of(bucket_for(filing)) == number
  }
}

spec fn is_by_part(lists: [List<Filing>], layout: Layout) -> Bool {
  lists.size == layout.part_count()
    and every number, filings in lists { are_in_part(filings, number, layout) }
}

spec fn is_listed(filing: Filing, lists: [List<Filing>], layout: Layout) -> Bool {
  opaque

  claim if result { bucket_for(filing) < layout.bucket_count }

  number = layout.part_of(bucket_for(filing))
  bucket_for(filing) < layout.bucket_count and number < lists.size and lists[number].has(filing)
}

spec fn is_in_batch(group: Group, batch: [List<Filing>], layout: Layout) -> Bool {
  group.id < layout.word_count and every shape in 0..shape_count {
    if has_bit(group.opening.shapes(2), shape) {
      is_listed(layout.filing(group, shape), batch, layout)
    }
  }
}

spec fn is_in_any(filing: Filing, batches: [Batch], layout: Layout) -> Bool {
  any batch in batches { is_listed(filing, batch, layout) }
}

spec fn is_in_row(entry: u32, bucket: Row) -> Bool {
  opaque

  any at in 0..min(bucket[tail], slots) { bucket[at] == entry }
}

// The state of bucket `at`, while what doesn't fit it is still in a list of its part's.
spec fn is_filling(bucket: Row, at: Int, left_over: [Filing], layout: Layout) -> Bool {
  opaque

  bucket[tail] <= slots
    and (every lane in 0..bucket[tail] { layout.has_word_for(bucket[lane]) })
    and (bucket[filter] == 0 or any filing in left_over { bucket_for(filing) == at })
    and every filing in left_over {
      if bucket_for(filing) == at {
        bucket[tail] == slots and may_overflow(bucket, u32.wrap(filing), layout.tag_bits)
      }
    }
}

spec fn is_filling_part(part: [Row], number: Int, left_over: [Filing], layout: Layout) -> Bool {
  layout.is_part(number, part.size)
    and are_in_part(left_over, number, layout)
    and every at, bucket in part {
      is_filling(bucket, layout.part_start(number) + at, left_over, layout)
    }
}

spec fn are_filling(buckets: [Row], left_over: [List<Filing>], layout: Layout) -> Bool {
  buckets.size == layout.bucket_count
    and is_by_part(left_over, layout)
    and every at, bucket in buckets {
      is_filling(bucket, at, left_over[layout.part_of(at)], layout)
    }
}

spec fn part_keeps(part: [Row], first: Int, left_over: [Filing], filing: Filing) -> Bool {
  at = bucket_for(filing) - first
  0 <= at < part.size and (is_in_row(u32.wrap(filing), part[at]) or left_over.has(filing))
}

// The filing is in its bucket, or is left over.
spec fn keep(buckets: [Row], left_over: [List<Filing>], layout: Layout, filing: Filing) -> Bool {
  at = bucket_for(filing)
  number = layout.part_of(at)
  at < buckets.size
    and 0 <= number < left_over.size
    and (is_in_row(u32.wrap(filing), buckets[at]) or left_over[number].has(filing))
}

spec fn keep_group(
  buckets: [Row],
  left_over: [List<Filing>],
  layout: Layout,
  group: Group,
) -> Bool {
  group.id < layout.word_count and every shape in 0..shape_count {
    if has_bit(group.opening.shapes(2), shape) {
      keep(buckets, left_over, layout, layout.filing(group, shape))
    }
  }
}

spec fn is_in_bucket_order(filings: [Filing]) -> Bool {
  every j in 0..filings.size {
    every i in 0..j { bucket_for(filings[i]) <= bucket_for(filings[j]) }
  }
}

spec fn is_sorting_of(sorted: [Filing], filings: [Filing]) -> Bool {
  is_in_bucket_order(sorted)
    and (every filing in sorted { filings.has(filing) })
    and every filing in filings { sorted.has(filing) }
}

// A run's size is at `at`, and its entries are followed by at least `spare` more.
spec fn is_run(at: Int, overflow: [u32], spare: Size, layout: Layout) -> Bool {
  0 <= at < overflow.size
    and at + overflow[at] + spare < overflow.size
    and every i in at + 1..at + 1 + overflow[at] { layout.has_word_for(overflow[i]) }
}

spec fn is_in_run(
  filing: Filing,
  its_tail: u32,
  overflow: [u32],
  spare: Size,
  layout: Layout,
) -> Bool {
  opaque

  claim if result { its_tail >= slots }

  at = Int(its_tail) - slots
  is_run(at, overflow, spare, layout)
    and any i in at + 1..at + 1 + overflow[at] { overflow[i] == u32.wrap(filing) }
}

spec fn keeps_runs(before: [u32], after: [u32], spare: Size, layout: Layout) -> Bool {
  every filing: Filing {
    every its_tail: u32 {
      if is_in_run(filing, its_tail, before, 0, layout) {
        is_in_run(filing, its_tail, after, spare, layout)
      }
    }
  }
}

// Only a bucket that one of the filings is for gets a new tail.
spec fn has_just_a_new_tail(bucket: Row, before: Row, at: Int, filings: [Filing]) -> Bool {
  (every lane in 0..tail { bucket[lane] == before[lane] })
    and (bucket[tail] == before[tail]
      or (bucket[tail] >= slots and any filing in filings { bucket_for(filing) == at }))
}

spec fn is_finished(bucket: Row, overflow: [u32], layout: Layout) -> Bool {
  (every lane in 0..min(bucket[tail], slots) { layout.has_word_for(bucket[lane]) })
    and (bucket[filter] == 0 or is_run(Int(bucket[tail]) - slots, overflow, lanes, layout))
}

spec fn is_in_bucket(filing: Filing, bucket: Row, overflow: [u32], layout: Layout) -> Bool {
  is_in_row(u32.wrap(filing), bucket)
    or (may_overflow(bucket, u32.wrap(filing), layout.tag_bits)
      and is_in_run(filing, bucket[tail], overflow, lanes, layout))
}

spec fn FormTable.holds(self, filing: Filing) -> Bool {
  bucket_for(filing) < @buckets.size
    and is_in_bucket(filing, @buckets[bucket_for(filing)], @overflow, @layout)
}

proof fn overflow_finishes_the_bucket(
  before: Row,
  bucket: Row,
  at: Int,
  left_over: [Filing],
  overflow: [u32],
  layout: Layout,
) {
  require is_filling(before, at, left_over, layout)
  require has_just_a_new_tail(bucket, before, at, left_over)
  require every filing in left_over {
    if bucket_for(filing) == at { is_in_run(filing, bucket[tail], overflow, lanes, layout) }
  }

  claim is_finished(bucket, overflow, layout)
  claim every entry: u32 {
    if is_in_row(entry, before) { is_in_row(entry, bucket) }
  }

  claim every filing in left_over {
    if bucket_for(filing) == at { is_in_bucket(filing, bucket, overflow, layout) }
  }
}

spec fn Found.has(self, id: u32) -> Bool {
  opaque

  @ids.has(id)
}

// It has lost no group, and has gained only real ones.
spec fn Found.extends(self, before: Found, layout: Layout) -> Bool {
  every id: u32 {
    if before.has(id) { @has(id) } else { id < layout.word_count or not @has(id) }
  }
}

spec fn Found.has_if_match(self, entry: u32, probe: Probe, layout: Layout) -> Bool {
  not is_match(entry, probe, layout.tag_bits) or @has(id_of(entry, layout.tag_bits))
}

spec fn Found.has_matches(
  self,
  entries: [u32],
  start: Int,
  end: Int,
  probe: Probe,
  layout: Layout,
) -> Bool {
  every at, entry in entries {
    if start <= at < end { @has_if_match(entry, probe, layout) }
  }
}

spec fn is_among(probe: Probe, probes: Probes, count: Int) -> Bool {
  any at in 0..min(count, shape_count) { probes[at] == probe }
}

// The probe's matches in its bucket are found, and if it has to go on, it's one of the
// `unfinished`.
spec fn FormTable.has_probed_bucket(
  self,
  probe: Probe,
  found: Found,
  probes: Probes,
  unfinished: Int,
) -> Bool {
  bucket = @buckets.get(probe.at) else return false
  found.has_matches(bucket, 0, min(bucket[tail], slots), probe, @layout)
    and (not may_overflow(bucket, probe.fingerprint, @layout.tag_bits)
      or is_among(Probe { ..probe, at: bucket[tail] -% slots }, probes, unfinished))
}

spec fn FormTable.has_probed_run(self, probe: Probe, found: Found) -> Bool {
  size = @overflow.get(probe.at) else return false
  found.has_matches(@overflow, probe.at + 1, probe.at + 1 + size, probe, @layout)
}

spec fn FormTable.has_probed(self, probe: Probe, found: Found) -> Bool {
  bucket = @buckets.get(probe.at) else return false
  found.has_matches(bucket, 0, min(bucket[tail], slots), probe, @layout)
    and (not may_overflow(bucket, probe.fingerprint, @layout.tag_bits)
      or @has_probed_run(Probe { ..probe, at: bucket[tail] -% slots }, found))
}

// However few bits the tags have, a probe accepts its partners' entries, and tests their filter
// bit.
proof fn partner_matches(
  hash: u64,
  tried: Shape,
  filed: Shape,
  limit: Edits,
  id: u32,
  tag_bits: TagBits,
  probe: Probe,
) {
  spec entry = pack(hash, filed, id, tag_bits)

  require id < 1 << (32 - tag_bits) and has_bit(forms.partners(tried, limit), filed)
  require probe.fingerprint == fingerprint(hash)
    and probe.partners == partners(tried, limit, tag_bits)

  claim is_match(entry, probe, tag_bits)
  claim filter_bit(entry, tag_bits) == filter_bit(probe.fingerprint, tag_bits)
}

proof fn probe_finds_the_filing(filed: FormTable, probe: Probe, filing: Filing, found: Found) {
  spec entry = u32.wrap(filing)
  spec tag_bits = filed.layout.tag_bits

  require filed.holds(filing) and filed.has_probed(probe, found) and probe.at == bucket_for(filing)
  require is_match(entry, probe, tag_bits)
  require filter_bit(entry, tag_bits) == filter_bit(probe.fingerprint, tag_bits)

  claim found.has(id_of(entry, tag_bits))
}

proof fn probes_find_the_group(
  filed: FormTable,
  opening: Opening,
  limit: Edits,
  found: Found,
  group: Group,
) {
  require every shape in 0..shape_count {
    if has_bit(opening.shapes(limit), shape) {
      filed.has_probed(filed.probe(opening, shape, limit), found)
    }
  }

  require filed.has(group) and opening.finds(group.opening, limit)
  claim found.has(group.id)

  unfold filed.has(group)
  unfold opening.finds(group.opening, limit)
  prove every tried in 0..shape_count {
    every shape in 0..shape_count {
      if opening.finds_by(tried, group.opening, shape, limit) { found.has(group.id) }
    }
  } by {
    probe = filed.probe(opening, tried, limit)
    partner_matches(
      opening.form_hash(tried),
      tried,
      shape,
      limit,
      group.id,
      filed.layout.tag_bits,
      probe,
    )
    probe_finds_the_filing(filed, probe, filed.layout.filing(group, shape), found)
  }
}

proof fn probes_find_the_groups(filed: FormTable, opening: Opening, limit: Edits, found: Found) {
  require every shape in 0..shape_count {
    if has_bit(opening.shapes(limit), shape) {
      filed.has_probed(filed.probe(opening, shape, limit), found)
    }
  }

  claim every group: Group {
    if filed.has(group) and opening.finds(group.opening, limit) { found.ids.has(group.id) }
  } by {
    probes_find_the_group(filed, opening, limit, found, group)
  }
}
