// Types a word as a learner might. The benchmarks and the tests share these.

import random { Rng }
import unicode

pub const latin_keys = "abcdefghijklmnopqrstuvwxyz"

// Each slip replaces, drops, swaps or adds a key. The lesson benchmark's digest depends on the
// order of these draws.
pub fn mistype_keys<Key: Copy>(edit rng: Rng, word: [Key], keys: [Key], slips: Size) -> List<Key> {
  var typed = copy word
  for _ in 0..slips {
    at = rng.below(typed.size + 1)
    key = keys[rng.below(keys.size)]
    match rng.below(4) {
      0 if at < typed.size => typed[at] = key
      1 if at < typed.size => _ = typed.remove(at)
      2 if at + 1 < typed.size => typed.swap(at, at + 1)
      else => typed.insert(at, key)
    }
  }

  typed
}

// The same, where each character is a key.
pub fn mistype(edit rng: Rng, word: Str, keys: Str, slips: Size) -> Text {
  Text.from_chars(mistype_keys(edit rng, word.char_list(), keys.char_list(), slips))
}

pub fn capitalized(text: Str) -> Text {
  first = text.first_chars(1)
  unicode.upper(first) + text[first.size..]
}
