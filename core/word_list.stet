// Gathers a vocabulary's words end to end, so that no word needs an allocation of its own.
//
// Most words fit a Record, so measuring one and finding its text takes a single cache miss. A word
// that is too long or has a rare letter is *spilled*: its record can rule it out, but only its
// letters, which are kept to one side, can rule it in.

import ./forms { Opening }
import ./reading { Head, Reading }

// This is where the text is, or for a spilled word, a size of 0 and its index in `spills`. The
// start is kept as bytes, so that a record needs no padding.
pub data Record { head: Head, start_bytes: [u8; 4], size: u8 }

pub fn Record.start(self) -> Size { @start_bytes.load_le32(0) }

pub fn Record.end(self) -> Size { @start() + @size }

pub fn Record.is_spilled(self) -> Bool { @size == 0 }

pub fn Record.letter_codes(self) -> [u8] { @head[..@head.find_or_end(0)] }

pub data Spill { text_start: Size, text_end: Size, letters_start: Size, letters_end: Size }

// A word's id is the position of its record. The texts stay in vocabulary order.
pub data WordList {
  records: List<Record> = [],
  all_text: Text = "",
  spills: List<Spill> = [],
  spilled_letters: List<Char> = [],
  most_letters: Size = 0,
}

pub fn WordList.with_room_for(texts: [Str]) -> WordList {
  var list = WordList {}
  list.records.reserve_exact(texts.size)
  list.all_text.reserve(texts.sum(text => text.size))
  list
}

pub inline fn WordList.push(edit self, text: Str, reading: Reading) {
  require not text.is_empty()

  if reading.fits_head()
      and u32.of(@all_text.size) is some(start)
      and u8.of(text.size) is some(size) {
    @records.push(Record { head: reading.head(), start_bytes: start.le_bytes(), size })
  } else {
    @records.push(Record {
      head: reading.head(),
      start_bytes: u32(@spills.size).le_bytes(),
      size: 0,
    })

    @spill(text, reading.letters())
  }

  @all_text.add(text)
  @most_letters = max(@most_letters, reading.size)
}

fn WordList.spill(edit self, text: Str, letters: [Char]) {
  @spills.push(Spill {
    text_start: @all_text.size,
    text_end: @all_text.size + text.size,
    letters_start: @spilled_letters.size,
    letters_end: @spilled_letters.size + letters.size,
  })

  @spilled_letters.extend(letters)
}

pub fn WordList.text(self, id: u32) -> Str {
  (start, end) = @text_range(@records[id])
  @all_text[start..end]
}

pub fn WordList.text_range(self, record: Record) -> (Size, Size) {
  if not record.is_spilled() { return (record.start(), record.end()) }
  spill = @spills[record.start()]
  (spill.text_start, spill.text_end)
}

pub fn WordList.letters_of_spilled(self, record: Record) -> [Char] {
  spill = @spills[record.start()]
  @spilled_letters[spill.letters_start..spill.letters_end]
}

pub fn WordList.opening(self, record: Record) -> Opening {
  reading.opening_of(
    record.head,
    if record.is_spilled() { @letters_of_spilled(record) } else { [] },
  )
}
