// Searches the table of forms.

part of form_table

// `at` is the form's bucket, and later its run in `overflow`.
data Probe { fingerprint: u32 = 0, partners: Shapes = 0, at: u32 = 0 }

type Probes = [Probe; shape_count]

// `latest` has the last group that was found with each low byte, which catches most repeats.
type Found { ids: List<u32> = [], latest: [u32; 256] = [u32.max_value(); 256] }
  claim every id in @latest { id == u32.max_value() or @ids.has(id) }

inline fn Found.add(edit self, group: u32) {
  proved require group < u32.max_value()
  claim every id: u32 { @has(id) == (id == group or (old self).has(id)) }

  // Half of them are repeats, so a branch here would often be mispredicted.
  is_repeat = replace(edit @latest[group % 256], group) == group
  @ids.push(group)
  @ids.truncate(@ids.size - Int(is_repeat))
}

// Returns each group that may have a word within `limit` edits of a word with this opening, and
// perhaps a few others. A few may come twice. `prefetch` is given each one as soon as it's found.
pub inline fn FormTable.candidates(
  self,
  opening: Opening,
  limit: Edits,
  prefetch: fn(u32),
) -> List<u32> {
  claim every id in result { id < @word_count() }
  claim every group: Group {
    if @has(group) and opening.finds(group.opening, limit) { result.has(group.id) }
  }

  // Going through the probes in stages lets their cache misses overlap.
  var probes = [Probe {}; shape_count], found = Found {}
  found.ids.reserve(256)
  count = @start_probes(opening, limit, edit probes)
  unfinished = @probe_buckets(edit probes, count, edit found, prefetch)
  for probe in probes[..unfinished] {
    last = Int(probe.at) + @overflow[probe.at]
    for row in probe.at / lanes + 1..=last / lanes { @overflow.prefetch(row * lanes) }
  }

  spec in_buckets = found
  for next in 0..unfinished {
    invariant found.extends(in_buckets, @layout)
    invariant every done in 0..next { @has_probed_run(probes[done], found) }

    @probe_run(probes[next], edit found, prefetch)
  }

  proof probes_find_the_groups(self, opening, limit, found)
  prove every id in found.ids { found.has(id) }
  found.ids
}

inline fn FormTable.probe(self, opening: Opening, shape: Shape, limit: Edits) -> Probe {
  claim result.at < @buckets.size

  hash = opening.form_hash(shape)
  Probe {
    fingerprint: fingerprint(hash),
    partners: partners(shape, limit, @layout.tag_bits),
    at: u32(@layout.bucket_of(hash)),
  }
}

// Makes a probe for each form, and returns how many there are.
inline fn FormTable.start_probes(
  self,
  opening: Opening,
  limit: Edits,
  edit probes: Probes,
) -> Size {
  claim result <= shape_count and every at in 0..result { probes[at].at < @buckets.size }
  claim every shape in 0..shape_count {
    if has_bit(opening.shapes(limit), shape) {
      is_among(@probe(opening, shape, limit), probes, result)
    }
  }

  var shapes = opening.shapes(limit)
  count = shapes.count_ones()
  for next in 0..count {
    invariant shapes.count_ones() == count - next and shapes < 1 << shape_count
    invariant every at in 0..next { probes[at].at < @buckets.size }
    invariant every shape in 0..shape_count {
      if has_bit(opening.shapes(limit), shape) and not has_bit(shapes, shape) {
        is_among(@probe(opening, shape, limit), probes, next)
      }
    }

    probe = @probe(opening, take_lowest(edit shapes), limit)
    @buckets.prefetch(probe.at)
    probes[next] = probe
  }

  count
}

// Keeps just the probes that have to go on to the overflow, and returns how many there are.
inline fn FormTable.probe_buckets(
  self,
  edit probes: Probes,
  count: Size,
  edit found: Found,
  prefetch: fn(u32),
) -> Size {
  proved require count <= shape_count and every at in 0..count { probes[at].at < @buckets.size }
  claim result <= count
    and every at in 0..result { is_run(probes[at].at, @overflow, lanes, @layout) }
  claim found.extends(old found, @layout)
  claim every at in 0..count { @has_probed_bucket((old probes)[at], found, probes, result) }

  var unfinished: Size = 0
  for next in 0..count {
    invariant unfinished <= next and found.extends(old found, @layout)
    invariant every at in 0..unfinished { is_run(probes[at].at, @overflow, lanes, @layout) }
    invariant every at in 0..next {
      @has_probed_bucket((old probes)[at], found, probes, unfinished)
    }

    invariant every at in next..count { probes[at] == (old probes)[at] }

    probe = probes[next]
    bucket = @buckets[probe.at]
    if may_overflow(bucket, probe.fingerprint, @layout.tag_bits) {
      @overflow.prefetch(bucket[tail] - slots)
      probes[unfinished] = Probe { ..probe, at: bucket[tail] - slots }
      unfinished += 1
    }

    @probe_row(bucket, 0, min(bucket[tail], slots), probe, edit found, prefetch)
  }

  unfinished
}

inline fn FormTable.probe_run(self, probe: Probe, edit found: Found, prefetch: fn(u32)) {
  proved require is_run(probe.at, @overflow, lanes, @layout)
  claim found.extends(old found, @layout) and @has_probed_run(probe, found)

  (start, end) = (Int(probe.at) + 1, Int(probe.at) + 1 + @overflow[probe.at])
  var first = start / lanes * lanes
  while first < end {
    invariant found.has_matches(@overflow, start, min(first, end), probe, @layout)

    row = @overflow[first..first + lanes]
    @probe_row(row, max(start - first, 0), min(end - first, lanes), probe, edit found, prefetch)
    first += lanes
  }
}

// Adds the groups that match, in the row's lanes from `start` up to `end`.
inline fn FormTable.probe_row(
  self,
  row: [u32],
  start: Int,
  end: Int,
  probe: Probe,
  edit found: Found,
  prefetch: fn(u32),
) {
  require row.size == lanes
  proved require 0 <= start <= end <= lanes
    and every at in start..end { @layout.has_word_for(row[at]) }
  claim found.extends(old found, @layout) and found.has_matches(row, start, end, probe, @layout)

  var hits = hits_in(row, start, end, probe, @layout.tag_bits)
  while hits != 0 {
    invariant every at in 0..32 {
      if has_bit(hits, at) { start <= at < end }
    }

    invariant every at in start..end {
      has_bit(hits, at) or found.has_if_match(row[at], probe, @layout)
    }

    group = id_of(row[take_lowest(edit hits)], @layout.tag_bits)
    prefetch(group)
    found.add(group)
  }
}

inline fn hits_in(row: [u32], start: Int, end: Int, probe: Probe, tag_bits: TagBits) -> u32 {
  require row.size == lanes
  proved require 0 <= start <= end <= lanes
  claim every at in 0..32 {
    has_bit(result, at) == (start <= at < end and is_match(row[at], probe, tag_bits))
  }

  keep_lanes(masks.bitmask_x16(lane => is_match(row[lane], probe, tag_bits)), start, end)
}

inline fn keep_lanes(mask: u16, start: Int, end: Int) -> u32 {
  proved require 0 <= start <= end <= lanes
  claim every at in 0..32 {
    has_bit(result, at) == (start <= at < end and has_bit(mask, at))
  }

  lanes_below(end) & ~lanes_below(start) & mask
}

fn lanes_below(count: Int) -> u32 { (u32(1) << count) - 1 }
