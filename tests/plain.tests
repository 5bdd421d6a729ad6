// Slow, obvious versions to test against. They call nothing in the package.

// The textbook matrix for the optimal string alignment distance.
pub fn distance(a: [Char], b: [Char]) -> Int {
  var rows = List.filled_by(a.size + 1, i => List.filled_by(b.size + 1, j => i + j))
  for i in 1..=a.size {
    for j in 1..=b.size {
      replaced = rows[i - 1][j - 1] + Int(a[i - 1] != b[j - 1])
      var best = min(replaced, min(rows[i - 1][j], rows[i][j - 1]) + 1)
      if i > 1 and j > 1 and a[i - 1] == b[j - 2] and a[i - 2] == b[j - 1] {
        best = min(best, rows[i - 2][j - 2] + 1)
      }

      rows[i][j] = best
    }
  }

  rows[a.size][b.size]
}

// Returns every word of up to `max_size` letters, shortest first, starting with the empty one.
pub fn all_words(alphabet: Str, max_size: Int) -> List<Text> {
  var words: List<Text> = [""], next = 0
  while words[next].char_count() < max_size {
    for letter in alphabet.chars { words.push("{words[next]}{letter}") }
    next += 1
  }

  words
}

// With so few letters, generated words are often close to each other.
pub table Letter | char: Char {
  a              | 'a'
  a_acute        | 'á'
  b              | 'b'
  zhe            | 'ж'
  gothic         | '𐌰'
}

pub type Slip = add(u8, Letter) | drop(u8) | replace(u8, Letter) | swap(u8)

pub fn mistype(word: [Letter], slips: [Slip]) -> List<Letter> {
  var typed = copy word
  for slip in slips {
    size = typed.size
    match slip {
      :add(at, letter) => typed.insert(Int(at) % (size + 1), letter)
      :drop(at) => if size > 0 { typed.remove(Int(at) % size) }
      :replace(at, letter) => if size > 0 { typed[Int(at) % size] = letter }
      :swap(at) => if size > 1 { typed.swap(Int(at) % (size - 1), Int(at) % (size - 1) + 1) }
    }
  }

  typed
}

pub fn chars(word: [Letter]) -> List<Char> { word.map(letter => letter.char) }

pub fn text(word: [Letter]) -> Text { word.map(letter => "{letter.char}").join("") }

// The model's only accented letters are á and Á.
fn bare(word: Str) -> Text { word.replace("á", "a").replace("Á", "A") }

fn lower(word: Str) -> Text { word.lower_ascii().replace("Á", "á") }

pub fn edits(a: Str, b: Str) -> Int { distance(bare(a).char_list(), bare(b).char_list()) }

// Measures every word, with no index.
pub fn near(words: [Str], typed: Str, limit: Int) -> List<(Text, Int)> {
  var found = List<(Text, Int)>()
  for word in words {
    count = edits(word, typed)
    if not word.is_empty() and count <= limit { found.push_unique((word, count)) }
  }

  found.sorted_by(((_, count)) => count)
}

// Returns the name of the verdict, with case significant.
pub fn verdict(words: [Str], expected: Str, answer: Str, allowed: Int) -> Str {
  if answer == expected { return "correct" }
  count = edits(expected, answer)
  if words.has(answer) or count > allowed { return "different_word" }
  if words.any(word => edits(word, answer) < count) { return "different_word" }
  if is_another_word(words.map(word => lower(word)), lower(expected), lower(answer)) {
    return "different_word"
  }

  if count == 0 { "accent_slip" } else { "typo" }
}

fn is_another_word(words: [Text], expected: Text, answer: Text) -> Bool {
  (words.has(answer) and answer != expected)
    or (words.any(word => bare(word) == bare(answer)) and bare(answer) != bare(expected))
}

// Tries every way to line up two texts. A way has a letter for each mark: p for a pair, j for a
// join, m for a missing word and e for an extra one. Both functions take an expected word's
// position and a typed one's. `verdict_of` names their verdict, and `joins` takes in the next
// expected word.
pub fn best_way(
  expected_count: Int,
  typed_count: Int,
  verdict_of: fn(Int, Int) -> Text,
  joins: fn(Int, Int) -> Bool,
) -> Text {
  best = all_ways(expected_count, typed_count).min_by(way => {
    var false_joins = 0, faults = 0, correct = 0, forgiven = 0, i = 0, j = 0
    for mark in way.chars {
      match if mark == 'p' { verdict_of(i, j) } else { "{mark}" } {
        "correct" => correct += 1
        "accent_slip" | "typo" => forgiven += 1
        "j" => if joins(i, j) { forgiven += 1 } else { false_joins += 1 }
        else => faults += 1
      }

      i += Int(mark != 'e') + Int(mark == 'j')
      j += Int(mark != 'm')
    }

    order = way.replace("p", "1").replace("j", "2").replace("m", "3").replace("e", "4")
    (false_joins, faults, -correct, -forgiven, order)
  })

  best else panic("even two empty texts line up in one way")
}

fn all_ways(expected_count: Int, typed_count: Int) -> List<Text> {
  if expected_count < 0 { return [] }
  if expected_count == 0 or typed_count == 0 {
    return ["m".repeat(expected_count) + "e".repeat(typed_count)]
  }

  all_ways(expected_count, typed_count - 1).map(rest => "e{rest}")
    + all_ways(expected_count - 1, typed_count).map(rest => "m{rest}")
    + all_ways(expected_count - 1, typed_count - 1).map(rest => "p{rest}")
    + all_ways(expected_count - 2, typed_count - 1).map(rest => "j{rest}")
}
