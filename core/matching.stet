// Measures a typed word against many candidates at once.

part of words

// Returns those of the words that are within `limit` edits, once each. They're closest first, and
// then in vocabulary order.
pub fn Words.matches(self, ids: [u32], typed: Reading, limit: Edits) -> List<Match> {
  from self

  proved require @are_candidates(ids, typed, limit)
  claim @are_matches(result, typed, limit)

  var close = @measure_heads(ids, typed, limit)
  proof no_close_word_is_dropped(self, close, ids, typed, limit)
  sort_without_repeats(edit close)
  @matches_by_heads(close, typed, limit) else @matches_by_letters(close, typed, limit)
}

inline fn sort_without_repeats(edit close: List<Measured>) {
  claim every word in close { (old close).has(word) }
  claim every word in old close { close.has(word) }
  claim every at in 1..close.size { edits_of(close[at - 1]) <= edits_of(close[at]) }

  numbers.sort_u64s(edit close)
  close.dedup()
}

// A word and the edits that its head needs, packed so that sorting puts matches in order:
//
//     | edits: 2 bits | where the text starts: 32 bits | id: 30 bits |
type Measured = u64

fn id_of(word: Measured) -> Int { Int(word & ((1 << 30) - 1)) }

fn edits_of(word: Measured) -> Int { Int(word >> 62) }

inline fn unmeasured(record: Record, id: u32) -> Measured {
  proved require id < max_words
  claim id_of(result) == id and edits_of(result) == 0

  (u64(record.start()) << 30) | id
}

inline fn with_edits(word: Measured, edits: u16) -> Measured {
  proved require edits_of(word) == 0 and edits <= 3
  claim id_of(result) == id_of(word) and edits_of(result) == edits

  (u64(edits) << 62) | word
}

const lanes = 16

// A batch is too long to unroll. Unrolled, its rows would be put together in registers, a lane at a
// time, which is slower than going through memory.
const batch_size = 5 * lanes

// Keeps each word whose head is within the limit. The whole word needs at least as many edits.
simd fn Words.measure_heads(self, ids: [u32], typed: Reading, limit: Edits) -> List<Measured> {
  proved require @are_ids(ids)
  claim @are_measured(result, typed, limit) and @has_close_heads(result, ids, typed, limit)

  var close = List<Measured>.filled(ids.size, 0), count: Size = 0, first: Size = 0
  var rows = [[u16(0); batch_size]; 5], edits = [u16(0); batch_size]
  while first < ids.size {
    invariant count <= first <= ids.size and @are_measured(close[..count], typed, limit)
    invariant @has_close_heads(close[..count], ids[..first], typed, limit)

    batch = ids[first..].first_items(batch_size)
    count += @measure_batch(
      batch,
      typed,
      limit,
      edit close[count..count + batch.size],
      edit rows,
      edit edits,
    )
    first += batch.size
  }

  close.truncate(count)
  close
}

// A batch's Agreements, with a row for each diagonal.
type Rows = [[u16; batch_size]; 5]

inline fn agreement_at(rows: Rows, at: Int) -> Agreement {
  require 0 <= at < batch_size

  Agreement {
    behind2: rows[0][at],
    behind1: rows[1][at],
    level: rows[2][at],
    ahead1: rows[3][at],
    ahead2: rows[4][at],
  }
}

// Puts the close words at the start of `measured`, and returns how many there are.
inline fn Words.measure_batch(
  self,
  batch: [u32],
  typed: Reading,
  limit: Edits,
  edit measured: [Measured],
  edit rows: Rows,
  edit edits: [u16; batch_size],
) -> Size {
  proved require @are_ids(batch) and measured.size == batch.size <= batch_size
  claim result <= batch.size and @are_measured(measured[..result], typed, limit)
  claim @has_close_heads(measured[..result], batch, typed, limit)

  for at, id in batch {
    invariant every i in 0..at { agreement_at(rows, i) == @agreement(batch[i], typed) }
    invariant every i in 0..at {
      id_of(measured[i]) == batch[i] and edits_of(measured[i]) == 0
    }

    record = @list.records[id]
    agree = typed.agreement_with(record.head)
    prove agree == @agreement(id, typed)
    (rows[0][at], rows[1][at], rows[2][at]) = (agree.behind2, agree.behind1, agree.level)
    (rows[3][at], rows[4][at]) = (agree.ahead1, agree.ahead2)
    measured[at] = unmeasured(record, id)
  }

  count_each(rows, batch.size, edit edits)
  keep_close(edit measured, edits, limit)
}

inline fn count_each(rows: Rows, count: Size, edit edits: [u16; batch_size]) {
  proved require count <= batch_size
  claim every at in 0..count { edits[at] == counted(agreement_at(rows, at)) }

  for first in 0..count by lanes {
    for lane in 0..lanes {
      edits[first + lane] = diagonals.count_edits(agreement_at(rows, first + lane))
    }
  }
}

inline fn keep_close(edit measured: [Measured], edits: [u16; batch_size], limit: Edits) -> Size {
  proved require measured.size <= batch_size
  proved require every at, word in measured { edits_of(word) == 0 and edits[at] <= 3 }
  claim result <= measured.size and are_kept(measured[..result], old measured, edits, limit)

  var kept: Size = 0
  for at in 0..measured.size {
    // Writing at `kept` never overwrites a word that's still to be read.
    invariant kept <= at and are_kept(measured[..kept], (old measured)[..at], edits, limit)

    measured[kept] = with_edits(measured[at], edits[at])
    kept += Int(edits[at] <= limit)
  }

  kept
}

// Returns none unless the heads tell the exact edits.
fn Words.matches_by_heads(self, close: [Measured], typed: Reading, _limit: Edits) -> List<Match>? {
  from self
  proved require @are_close(close, typed, _limit)
  proved require every at in 1..close.size { edits_of(close[at - 1]) <= edits_of(close[at]) }
  claim if result is some(matches) { @are_matches(matches, typed, _limit) }

  if not typed.is_measured_by_head() { return none }
  var matches = List<Match>()
  matches.reserve_exact(close.size)
  for _done, word in close {
    invariant matches.size == _done
    invariant every at, found in matches {
      found.edits == edits_of(close[at])
        and @is_match(id_of(close[at]), found.word, found.edits, typed)
    }

    record = @list.records[id_of(word)]
    if record.is_spilled() { return none }
    proof head_measures_its_word(self, id_of(word), typed)
    matches.push(Match {
      word: @list.all_text[record.start()..record.end()],
      edits: edits_of(word),
    })
  }

  matches
}

// A match, with where its text is.
data Hit { edits: Edits, start: Size, end: Size }

fn Words.matches_by_letters(self, close: [Measured], typed: Reading, limit: Edits) -> List<Match> {
  from self
  proved require @are_close(close, typed, limit)
  claim @are_matches(result, typed, limit)

  letters = typed.letters()
  var hits = List<Hit>()
  for _done, word in close {
    invariant every earlier in close[.._done] {
      @edits_to(id_of(earlier), typed) > limit
        or any hit in hits { @is_hit(id_of(earlier), hit, typed) }
    }

    if @edits_by_letters(word, typed, letters, limit) is some(edits) {
      (start, end) = @list.text_range(id_of(word))
      hits.push(Hit { edits, start, end })
    }
  }

  sort_hits(edit hits)
  @matches_of(hits, typed, limit)
}

fn sort_hits(edit hits: [Hit]) {
  claim every hit in hits { (old hits).has(hit) }
  claim every hit in old hits { hits.has(hit) }
  claim every at in 1..hits.size { hits[at - 1].edits <= hits[at].edits }

  hits.sort_by_int(hit => (hit.edits << 57) + hit.start)
}

inline fn Words.matches_of(self, hits: [Hit], _typed: Reading, _limit: Edits) -> List<Match> {
  from self
  proved require every hit in hits {
    hit.edits <= _limit and any id in 0..@count() { @is_hit(id, hit, _typed) }
  }

  proved require every id in 0..@count() {
    @edits_to(id, _typed) > _limit or any hit in hits { @is_hit(id, hit, _typed) }
  }

  proved require every at in 1..hits.size { hits[at - 1].edits <= hits[at].edits }
  claim @are_matches(result, _typed, _limit)

  hits.map(hit => Match { word: @list.all_text[hit.start..hit.end], edits: hit.edits })
}

inline fn Words.edits_by_letters(
  self,
  word: Measured,
  typed: Reading,
  letters: [Char],
  limit: Edits,
) -> Edits? {
  spec bare = @list.bare(id_of(word))
  spec needed = @edits_to(id_of(word), typed)

  proved require @is_measured(word, typed, limit) and letters == typed.bare()
  claim if needed <= limit { result == needed } else { result is none }

  record = @list.records[id_of(word)]
  if record.is_spilled() {
    return edits_between(letters, @list.letters_of_spilled(record), limit)
  }

  if typed.is_measured_by_head() {
    proof head_measures_its_word(self, id_of(word), typed)
    return edits_of(word)
  }

  codes = record.letter_codes()
  proof reading.head_has_the_codes(record.head, bare)
  if typed.is_coded() {
    proof reading.codes_keep_distance(letters, bare, typed.letter_codes(), codes)
    edits_between(typed.letter_codes(), codes, limit)
  } else {
    edits_between(letters, reading.letters_of(codes), limit)
  }
}
