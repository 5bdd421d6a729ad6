// Gathers a vocabulary's words, and leaves out the blanks and repeats.

part of forgiving

// Also adds them to `seen`. They're read a few at a time, so that their cache misses overlap.
simd fn distinct_words(texts: [Str], case: Case, edit seen: WordTable) -> WordList fails TooLarge {
  proved require has_gathered(texts, 0, case, [], seen)
  claim if succeeds { has_gathered(texts, texts.size, case, result.words, seen) }
  claim if texts.size <= max_words { succeeds }
  claim never panics

  var kept = WordList.with_room_for(texts), readings = List<Reading>()
  var first: Size = 0
  while first < texts.size {
    invariant has_gathered(texts, first, case, kept.words, seen)

    batch = texts[first..].first_items(16)
    readings.clear()
    for at, text in batch {
      invariant readings.size == at and every i, reading in readings {
        spell(batch[i], case) returns _ and reading.is_of(spell(batch[i], case))
      }

      readings.push(Reading.new(text, case))
      seen.prefetch(readings[at].key())
    }

    for at, reading in readings {
      invariant has_gathered(texts, first + at, case, kept.words, seen)

      keep_if_new(texts, first + at, reading, case, edit kept, edit seen)
    }

    first += batch.size
  }

  kept
}

inline fn keep_if_new(
  texts: [Str],
  at: Size,
  reading: Reading,
  case: Case,
  edit kept: WordList,
  edit seen: WordTable,
) fails TooLarge {
  proved require at < texts.size and spell(texts[at], case) returns _
  proved require reading.is_of(spell(texts[at], case))
  proved require has_gathered(texts, at, case, kept.words, seen)
  claim if succeeds { has_gathered(texts, at + 1, case, kept.words, seen) }
  claim if texts.size <= max_words { succeeds }
  claim never panics

  text = texts[at]
  if reading.size == 0 { return }
  key = reading.key()
  var search = seen.spelled(key)
  while seen.next(edit search) is some(id) {
    invariant seen.is_searched_by(search)
    decreases seen.work_left(search)

    if is_read_as(kept, id, case, reading) {
      proof equal_as_spellings(
        reading,
        spell(text, case),
        reading,
        spell(kept.words[id].text, case),
      )
      return
    }
  }

  if kept.records.size == max_words { fail TooLarge {} }
  seen.add(key, u32(kept.records.size))
  kept.push(text, reading)
}
