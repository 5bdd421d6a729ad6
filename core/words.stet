// Keeps a vocabulary's words end to end, so that no word needs an allocation of its own.

import ./letters { Accent, Spelling }

data Offsets { text: Size = 0, letters: Size = 0, accents: Size = 0 }

// A word's id is its position. Its parts run from `offsets[id]` to `offsets[id + 1]`.
pub type Words {
  all_text: Text = "",
  all_letters: List<Char> = [],
  all_accents: List<Accent> = [],
  offsets: List<Offsets> = [Offsets {}],
} where offsets.size >= 1

pub fn Words.new() -> Words { Words {} }

pub fn Words.push(edit self, text: Str, spelling: Spelling) {
  @all_text.add(text)
  @all_letters.extend(spelling.letters)
  @all_accents.extend(spelling.accents)
  @offsets.push(Offsets {
    text: @all_text.size,
    letters: @all_letters.size,
    accents: @all_accents.size,
  })
}

pub fn Words.count(self) -> Size { @offsets.size - 1 }

pub fn Words.text(self, id: Int) -> Str { @all_text[@offsets[id].text..@offsets[id + 1].text] }

pub fn Words.letters(self, id: Int) -> [Char] {
  @all_letters[@offsets[id].letters..@offsets[id + 1].letters]
}

pub fn Words.accents(self, id: Int) -> [Accent] {
  @all_accents[@offsets[id].accents..@offsets[id + 1].accents]
}

// Starts to load these words' letters into the cache.
pub fn Words.prefetch_letters(self, ids: [u32]) {
  for id in ids { @all_letters.prefetch(@offsets[id].letters) }
}
