// Gathers a vocabulary's words end to end, so that no word needs an allocation of its own.
//
// Most words fit a Record, so measuring one and finding its text takes a single cache miss. A word
// that is too long or has a rare letter is *spilled*: its record can rule it out, but only its
// letters, which are kept to one side, can rule it in.

import parallel
import ./forms { Opening }
import ./reading { Head, Reading, are_coded, head_size, is_head_of }

// What a record stands for. Only proofs keep these.
pub data Word { text: Text, reading: Reading }

// This is where the text is, or for a spilled word, a size of 0 and its index in `spills`. The
// start is kept as bytes, so that a record needs no padding.
pub data Record { head: Head, start_bytes: [u8; 4], size: u8 }

pub fn Record.start(self) -> Size { @start_bytes.load_le32(0) }

pub fn Record.end(self) -> Size { @start() + @size }

pub fn Record.is_spilled(self) -> Bool { @size == 0 }

pub fn Record.letter_codes(self) -> [u8] { @head[..@head.find_or_end(0)] }

pub data Spill { text_start: Size, text_end: Size, letters_start: Size, letters_end: Size }

// A word's id is the position of its record. The texts stay in vocabulary order.
pub type WordList {
  pub readonly records: List<Record> = [],
  pub readonly all_text: Text = "",
  spills: List<Spill> = [],
  spilled_letters: List<Char> = [],
  pub readonly most_letters: Size = 0,
  pub readonly words: ProofOnly<List<Word>> = proof_only([]),
}
  claim @spills.size <= @words.size == @records.size
  claim every id, word in @words {
    stands_for(@records[id], word, @all_text, @spills, @spilled_letters)
      and word.reading.size <= @most_letters
  }

spec fn stands_for(
  record: Record,
  word: Word,
  all_text: Str,
  spills: [Spill],
  spilled: [Char],
) -> Bool {
  letters = word.reading.bare()
  if not is_head_of(record.head, letters) { return false }
  if not record.is_spilled() {
    return are_coded(letters)
      and letters.size <= head_size
      and has_text_at(all_text, record.start(), record.end(), word.text)
  }

  spill = spills.get(record.start()) else return false
  has_text_at(all_text, spill.text_start, spill.text_end, word.text)
    and spill.letters_start <= spill.letters_end <= spilled.size
    and spilled[spill.letters_start..spill.letters_end] == letters
}

pub spec fn has_text_at(all_text: Str, start: Size, end: Size, text: Str) -> Bool {
  start <= end <= all_text.size
    and all_text.is_boundary(start)
    and all_text.is_boundary(end)
    and all_text[start..end] == text
}

pub spec fn WordList.bare(self, id: Int) -> [Char] {
  require 0 <= id < @words.size

  @words[id].reading.bare()
}

pub fn WordList.with_room_for(texts: [Str]) -> WordList {
  claim result.words.is_empty()
  claim never panics

  var list = WordList {}
  list.records.reserve_exact(texts.size)

  // A text that's too long for a record is rare, and may only be a repeat.
  list.all_text.reserve(texts.sum(text => min(text.size, u8.max_value())))
  list
}

pub inline fn WordList.push(edit self, text: Str, reading: Reading) {
  require not text.is_empty()
  proved require @words.size <= u32.max_value()
  claim @words == old @words + [Word { text, reading }]
  claim never panics

  if reading.fits_head()
      and u32.of(@all_text.size) is some(start)
      and u8.of(text.size) is some(size) {
    @records.push(Record { head: reading.head(), start_bytes: start.le_bytes(), size })
  } else {
    @records.push(Record {
      head: reading.head(),
      start_bytes: u32(@spills.size).le_bytes(),
      size: 0,
    })

    letters = reading.letters()
    @spills.push(Spill {
      text_start: @all_text.size,
      text_end: @all_text.size + text.size,
      letters_start: @spilled_letters.size,
      letters_end: @spilled_letters.size + letters.size,
    })

    @spilled_letters.extend(letters)
  }

  @all_text.add(text)
  @most_letters = max(@most_letters, reading.size)
  @words = proof_only(@words + [Word { text, reading }])
}

// A word's old id, and the number that it's sorted by.
pub type Place = (u64, u32)

// Gives each word its position in `order` as its id.
pub fn WordList.reorder(edit self, order: [Place]) {
  proved require order.size == @words.size and every place in order { place.1 < @words.size }
  claim @words.size == order.size
  claim every id, place in order { @words[id] == (old @words)[place.1] }
  claim never panics

  records = parallel.map(order, ((_, old_id)) => @records[old_id])
  @records = records
  @words = proof_only(order.map(place => @words[place.1]))
}

pub fn WordList.text(self, id: u32) -> Str {
  claim id < @words.size and result == @words[id].text

  (start, end) = @text_range(id)
  @all_text[start..end]
}

pub fn WordList.text_range(self, id: Size) -> (Size, Size) {
  claim id < @words.size and has_text_at(@all_text, result.0, result.1, @words[id].text)

  record = @records[id]
  if not record.is_spilled() { return (record.start(), record.end()) }
  spill = @spills[record.start()]
  (spill.text_start, spill.text_end)
}

pub fn WordList.letters_of_spilled(self, record: Record) -> [Char] {
  spill = @spills[record.start()]
  @spilled_letters[spill.letters_start..spill.letters_end]
}

pub fn WordList.opening(self, id: Size) -> Opening {
  require id < @records.size
  claim reading.is_opening_of(result, @bare(id))
  claim never panics

  record = @records[id]
  reading.opening_of(
    record.head,
    if record.is_spilled() { @letters_of_spilled(record) } else { [] },
  )
}

pub inline fn WordList.has_letters(self, id: u32, typed: Reading) -> Bool {
  claim id < @words.size and result == (@bare(id) == typed.bare())

  record = @records[id]
  proof reading.heads_tell_letters(record.head, @bare(id), typed.head(), typed.bare())
  if record.head != typed.head() { return false }
  if record.is_spilled() {
    @letters_of_spilled(record) == typed.letters()
  } else {
    typed.fits_head()
  }
}
