import /tests/plain { Letter }

fn hashes(word: [Char], max_removed: Edits) -> List<(u64, Int)> {
  var all = List<(u64, Int)>()
  each_hash(word, max_removed, (form, removed) => all.push((form, removed)))
  all
}

fn without(word: [Char], at: Int) -> List<Char> { word[..at] + word[at + 1..] }

// Really builds each form, and hashes it from scratch.
fn expect_hashes_of_built_forms(word: [Char]) {
  var forms: List<List<Char>> = [word], expected = Set<(u64, Int)>()
  for removed in 0..=2 {
    if removed > 0 {
      forms = forms.flat_map(form => List.filled_by(form.size, at => without(form, at)))
    }

    for form in forms { expected.add((hash(form), removed)) }
    expect Set.of(hashes(word, removed)) == expected
  }
}

test "every short word has the hashes of its forms" {
  for word in plain.all_words("abé", 6) { expect_hashes_of_built_forms(word.char_list()) }
}

test "so does a word that runs past the hashed letters" (word: [Letter; 20]) {
  for size in hashed_letters - 1..=hashed_letters + 4 {
    expect_hashes_of_built_forms(plain.chars(word[..size]))
  }
}

test "a very long word has only max_hashes hashes" {
  expect hashes("abc".repeat(1000).char_list(), 2).size == max_hashes
}

test "a run of one letter isn't shortened twice in the same way" {
  expect hashes("aaaaaa".char_list(), 2).size == 3
}
