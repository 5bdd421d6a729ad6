// Looks for a typed word in a vocabulary's two tables.

part of forgiving

inline fn Vocabulary.has_neighbor(self, typed: Reading) -> Bool {
  claim result == @has_word_within(typed.bare(), 1)

  @within(typed, 1).first() is not none
}

fn Vocabulary.within(self, typed: Reading, limit: Edits) -> List<Match> {
  from self

  claim @words.are_matches(result, typed, limit)

  if typed.size > @words.list.most_letters + limit { return [] }
  ids = if limit == 0 { @lettered(typed) } else { @candidates(typed, limit) }
  @words.matches(ids, typed, limit)
}

// Returns the id of each word that may be within `limit` edits. A few may come twice.
simd fn Vocabulary.candidates(self, typed: Reading, limit: Edits) -> List<u32> {
  claim @words.are_candidates(result, typed, limit)

  var ids = @groups(typed.opening(), limit)
  spec outer = ids
  if @words.has_crowds() {
    for at in 0..ids.size {
      invariant outer.is_prefix_of(ids) and @words.are_ids(ids)
      invariant every crowd in outer[..at] {
        if @words.starts_a_crowd(crowd) {
          @words.are_found(words.opening_in_crowd(typed.head(), crowd), limit, ids)
        }
      }

      if @words.is_crowd(ids[at]) {
        ids.append(@groups(words.opening_in_crowd(typed.head(), ids[at]), limit))
      }
    }
  }

  proof words.close_words_are_in_the_groups(@words, typed, limit, outer, ids)
  @words.add_rest_of_groups(edit ids)
  ids
}

inline fn Vocabulary.groups(self, opening: Opening, limit: Edits) -> List<u32> {
  claim @words.are_ids(result) and @words.are_found(opening, limit, result)

  @forms.candidates(opening, limit, group => @words.prefetch(group))
}

// Whether some word of the vocabulary has a typed word's spelling, and whether one has its letters.
data Listed { spelling: Bool, letters: Bool }

fn listed_in(list: WordList, whole: WordTable, case: Case, typed: Reading) -> Listed {
  proved require are_filed_whole(list.words, whole)
  proved require every word in list.words { is_word_for(word, case) }
  claim result.spelling == any word in list.words { word.reading == typed }
  claim result.letters == any word in list.words { word.reading.bare() == typed.bare() }

  key = typed.key()
  Listed {
    spelling: has_spelling(list, whole, case, typed, key),
    letters: has_letters(list, whole, typed, key),
  }
}

// `typed` is read with case ignored.
simd fn Vocabulary.listed_in_any_case(self, typed: Spelling) -> Listed {
  proved require typed.is_sound()
  claim result.is_of(typed, @given, :ignored)

  reading = Reading.of(typed)
  if @caseless is some(kept) {
    proof words_are_the_given_ones(kept.list.words, @given, :ignored, reading, typed)
    return listed_in(kept.list, kept.whole, :ignored, reading)
  }

  proof words_are_the_given_ones(@words.list.words, @given, :ignored, reading, typed)
  listed_in(@words.list, @whole, :ignored, reading)
}

inline fn has_spelling(
  list: WordList,
  whole: WordTable,
  case: Case,
  typed: Reading,
  key: Key,
) -> Bool {
  proved require are_filed_whole(list.words, whole)
  proved require every word in list.words { is_word_for(word, case) }
  proved require key == typed.key()
  claim result == any word in list.words { word.reading == typed }

  var search = whole.spelled(key)
  while whole.next(edit search) is some(id) {
    invariant whole.is_searched_by(search)
    invariant every at, word in list.words {
      if word.reading == typed { whole.will_offer(search, at) }
    }

    decreases whole.work_left(search)

    if list.has_letters(id, typed) and is_read_as(list, id, case, typed) { return true }
  }

  false
}

inline fn has_letters(list: WordList, whole: WordTable, typed: Reading, key: Key) -> Bool {
  proved require are_filed_whole(list.words, whole)
  proved require key == typed.key()
  claim result == any word in list.words { word.reading.bare() == typed.bare() }

  proof same_letters_are_filed_together(list.words, whole, typed)
  var search = whole.lettered(key)
  while whole.next(edit search) is some(id) {
    invariant whole.is_searched_by(search)
    invariant every at, word in list.words {
      if word.reading.bare() == typed.bare() { whole.will_offer(search, at) }
    }

    decreases whole.work_left(search)

    if list.has_letters(id, typed) { return true }
  }

  false
}

// Returns the id of each word that may have the typed letters.
simd fn Vocabulary.lettered(self, typed: Reading) -> List<u32> {
  claim @words.are_candidates(result, typed, 0)

  proof same_letters_are_filed_together(@words.list.words, @whole, typed)
  proof close_words_are_the_given_ones(self, typed, 0)
  var ids = List<u32>(), search = @whole.lettered(typed.key())
  while @whole.next(edit search) is some(id) {
    invariant @whole.is_searched_by(search) and @words.are_ids(ids)
    invariant every at in 0..@words.count() {
      if @words.edits_to(at, typed) <= 0 { ids.has(u32(at)) or @whole.will_offer(search, at) }
    }

    decreases @whole.work_left(search)

    ids.push(id)
  }

  ids
}

// A word's accents aren't kept, since the tags rule out nearly every word that differs in them.
fn is_read_as(list: WordList, id: u32, case: Case, reading: Reading) -> Bool {
  proved require id < list.words.size
  claim if is_word_for(list.words[id], case) { result == (list.words[id].reading == reading) }
  claim never panics

  Reading.new(list.text(id), case) == reading
}
