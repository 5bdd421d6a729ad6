# forgiving
A Stet package that tells a language learner's small typo from a different real word. Add it with `stet add DIR lessons/forgiving`, where DIR is this folder.

```stet
import lessons/forgiving { Tolerance, Vocabulary }

test "marking French" {
  french = Vocabulary.new(["poisson", "poison", "élève"])  // Or a word list's `text.lines()`.

  // The expected word comes first, and then what the learner typed.
  expect french.check("poisson", "Poisson") == :correct
  expect french.check("élève", "eleve") == :accent_slip
  expect french.check("poisson", "poissno") == :typo
  expect french.check("poisson", "poison") == :different_word
  expect french.check("poisson", "poissno", Tolerance { max_edits: 0 }) == :different_word

  expect french.near("poisn").map(found => found.word) == ["poison", "poisson"]
}
```

The package only knows the real words that you give it, so give it the language's whole word list, and not just the lesson's. demo/main.stet turns verdicts into feedback: `stet run demo/main.stet`.

## Verdicts
The first row that fits decides.

| The answer | Verdict |
|-|-|
| Is the expected word | `:correct` |
| Is another word in the vocabulary | `:different_word` |
| Differs from the expected word only in accents | `:accent_slip` |
| Is within the allowed edits, and no other word is strictly closer | `:typo` |
| Is anything else | `:different_word` |

An edit adds, drops or replaces a letter, or swaps two neighbors. Accents cost no edits, and an accented letter is one letter, whether it's typed as one character or several. NOTES.md has the finer points.

## Calls
| Call | What it does |
|-|-|
| `Vocabulary.new(words, case = :ignored)` | Builds the index. With `:significant`, "Essen" and "essen" are different words. It fails with `TooLarge` at 2^30 words or 2^32 shortened forms. |
| `check(expected, answer, tolerance)` | Returns the verdict. `expected` needn't be in the vocabulary. The default is `Tolerance { one_edit_from: 3, two_edits_from: 8, max_edits: 2 }`. The first two count the expected word's letters, and have to be at least 2 and 3. |
| `near(typed, limit = 2)` | Returns every word within 0, 1 or 2 edits, closest first. |
| `has(typed)` | Says whether that is one of the words, accents included. |
| `word_count()`, `table_bytes()` | Give the index's size. |

## How it works
Words that are within two edits have a form in common, once each loses up to two letters. So each word's id is filed under the hashes of its forms (core/forms.stet), in a flat table that takes five bytes for each (core/form_table.stet). The forms are never built or stored. A search hashes the answer's forms, and measures the distance to each word that it finds (core/distance.stet).

To time it, run `stet build bench/main.stet -o tmp/bench`, and then `tmp/bench 100000` or `tmp/bench words.txt`. On one core of a Xeon server:

| Vocabulary | Build | Table | `check` with two slips | `near` within 2 |
|-|-|-|-|-|
| 93,000 real words of six languages | 0.1 s | 21 MB | 0.9 µs | 12 µs |
| 895,000 made-up words | 2.2 s | 320 MB | 1.2 µs | 20 µs |
| 10,000 phrases that all begin alike | 0.02 s | 7 MB | 57 µs | 640 µs |

The last row is the slow case. Only a form's length and its first 14 letters are hashed, so phrases that share both are compared one by one.

## What's proved
These hold for calls that return. That no call panics is only tested.
- `check` says `:correct` exactly when the two texts are read as the same letters and accents. Reading them is only tested.
- An answer that `has` recognizes is never called a typo or an accent slip. That `has` recognizes every word is only tested.
- An answer that's read as no letters is a different word, if the expected word has any.
- An accent slip has the expected word's letters, and nothing is a typo when `max_edits` is 0.
- An entry of the table gives back the word id that was packed into it, for every size of vocabulary.

## What's only tested
- Every word within the limit is found, and no other. `near` is compared with a full scan by the textbook distance, on all short words over a small alphabet and on generated long ones. test/large.stet looks for mistyped words among nearly 200,000.
- The choice between a typo and a different word, against a plain version in tests/plain.tests.
- An accented letter is one letter, on examples from several scripts in both normal forms.
