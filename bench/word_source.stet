// Gets the words that a benchmark's argument asks for.

import io

// Returns a word on each line. `source` is a number of words to make up, or else a file.
pub fn load(source: Setting, make_up: fn(Size) -> List<Text>) -> Text {
  if source.to_int() is some(number) and Size.of(number) is some(count) {
    make_up(count).join("\n")
  } else {
    io.read_text("{source}")
  }
}
