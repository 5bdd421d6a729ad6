import /tests/plain { Letter }

fn opening(word: [u8]) -> Opening { Opening { codes: word.load_le64_padded() } }

fn hashes(word: [u8], max_removed: Edits) -> List<u64> {
  var all = List<u64>()
  for shape in 0..shape_count {
    if (opening(word).shapes(max_removed) >> shape) & 1 == 1 {
      all.push(opening(word).form_hash(shape))
    }
  }

  all
}

fn without(word: [u8], at: Int) -> List<u8> { word[..at] + word[at + 1..] }

// Really builds each form, and hashes it from scratch.
fn expect_hashes_of_built_forms(word: [u8]) {
  var forms: List<List<u8>> = [word], expected = Set<u64>()
  for removed in 0..=2 {
    if removed > 0 {
      forms = forms.flat_map(form => List.filled_by(form.size, at => without(form, at)))
    }

    for form in forms {
      expected.add(hash(form.first_items(hashed_letters).load_le64_padded()))
    }

    expect Set.of(hashes(word, removed)) == expected
  }
}

test "every short word has the hashes of its forms" {
  for word in plain.all_words("abc", 6) { expect_hashes_of_built_forms(word) }
}

test "so does a word that runs past the hashed letters" (word: [Letter; 20]) {
  for size in hashed_letters - 1..=word.size {
    expect_hashes_of_built_forms(word[..size].map(letter => u8(Int(letter) + 1)))
  }
}

test "a very long word has only one hash for each shape" {
  expect hashes("abc".repeat(1000), 2).size == all_gaps.size == shape_count
}

test "letters that share a code don't share their hashes" {
  var all = Set<u64>()
  for second_bytes in 0..=255 {
    all.add(Opening { codes: 7, second_bytes: u64(second_bytes) }.form_hash(0))
  }

  expect all.size == 256
}
