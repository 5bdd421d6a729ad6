# forgiving
This is a Stet package for marking a language learner's typed answers. It forgives a slipped finger or a missing accent, but it doesn't forgive a different real word. In a French lesson, "poissno" is a typo for "poisson" (fish), while "poison" is wrong, because that is another French word.

## Getting started
You build a `Vocabulary` once, from a list of the language's words. Then you call `check` to mark a word, or `check_sentence` to mark a sentence. Both take the expected text first, and then what the learner typed.

To try it, go to the folder that holds this package, which is called `forgiving` here. These commands make a new program beside it, and add the package to that program.

```sh
stet new lesson tool empty
cd lesson
stet add ../forgiving lessons/forgiving
```

Replace src/main.stet with this program.

```stet
import lessons/forgiving { Vocabulary }

fn main() {
  french = Vocabulary.new(["le", "chat", "mange", "poisson", "poison", "élève"])

  // A word gets one of four verdicts.
  Console.print(french.check("poisson", "Poisson").name)
  Console.print(french.check("élève", "eleve").name)
  Console.print(french.check("poisson", "poissno").name)
  Console.print(french.check("poisson", "poison").name)

  // A sentence gets a verdict, and marks that say what became of each word.
  marking = french.check_sentence("Le chat mange le poisson.", "Lechat mnage le poison.")
  Console.print("The sentence is {marking.verdict.name}.")
  for mark in marking.marks {
    Console.print(match mark {
      :pair(expected, typed, verdict) => "{typed.text} for {expected.text}: {verdict.name}"
      :join(first, second, typed) => "{typed.text} joins {first.text} and {second.text}"
      :missing(expected) => "{expected.text} is missing"
      :extra(typed) => "{typed.text} is extra"
    })
  }
}
```

Then run it.

```sh
stet run src/main.stet
```

It prints these lines.

```text
correct
accent_slip
typo
different_word
The sentence is wrong.
Lechat joins Le and chat
mnage for mange: typo
le for le: correct
poison for poisson: different_word
```

The package only knows the real words that you give it, so give it the language's whole word list, and not just the lesson's. If the list has a word on each line, pass its `text.lines()`. Before you write a lesson, read the [limits](#limits).

demo/main.stet is a longer example, which turns verdicts into feedback. Run it from this folder with `stet run demo/main.stet`.

## Marking a word
`check` returns one of four verdicts. A word is *listed* if it's in the vocabulary, and the expected word needn't be. Capitals are ignored, unless you build the vocabulary with case significant, as in `Vocabulary.new(words, :significant)`.

The first row that fits decides.

| The answer | Verdict |
|-|-|
| Is the expected word | `:correct` |
| Is another word in the vocabulary | `:different_word` |
| Capitals aside, spells a word in the vocabulary and not the expected one | `:different_word` |
| Capitals and accents aside, has the letters of a word in the vocabulary and not the expected one's | `:different_word` |
| Differs from the expected word only in accents | `:accent_slip` |
| Is within the allowed edits, and no other word is strictly closer | `:typo` |
| Is anything else | `:different_word` |

An edit adds, drops or replaces a letter, or swaps two neighbors, and no letter is edited twice. Accents cost no edits, and an accented letter is one letter, whether it's typed as one character or several.

By default, a word of 1 or 2 letters is allowed no edits, one of 3 to 7 is allowed one, and a longer one is allowed two. To change that, pass a `Tolerance`. For example, `french.check("poisson", "poissno", Tolerance { max_edits: 0 })` is `:different_word`.

## Marking a sentence
`check` takes a sentence as one long word. `check_sentence` marks it word by word, and says where each word is, so that a lesson can underline it.

Whitespace and Unicode's punctuation divide words, so "l'eau" is "l" and "eau", but one punctuation mark between two digits stays in its word, as in "3,5". So does a hyphen (-) right before a digit, unless it comes right after a word, and so "5" for "-5" is wrong. A mark is `:pair(expected, typed, verdict)`, `:join(first, second, typed)`, `:missing(expected)` or `:extra(typed)`. Each word in it is a `Written { text, start }`, which has the word as it's written and the byte where it starts in its text.

A pair gets `check`'s verdict for its two words, so the tolerance applies to each word. There are three exceptions:
- With case significant, if the first expected word isn't in the vocabulary, and is typed rightly but for a small first letter, that's a typo however short it is, unless `max_edits` is 0.
- If the expected word has a digit, what would be a typo is a different word.
- A *compound* is a whole run of two or more typed words with just one apostrophe or hyphen (-) between each two. If it's in the vocabulary, whatever its capitals, each of its words is a different word unless it's the expected one, capitals aside. So "wouldn't" for "couldn't" is wrong if it's listed.

A typed word *joins* two neighboring expected words if it has their letters, in order, and no others, as "ilmange" does for "il mange", and "leau" for "l'eau". It doesn't matter what divides the two, or how short they are. Accents may be wrong, but with case significant every capital has to be right. Nothing joins if either word has a digit, or if `max_edits` is 0. A join counts as one pair that's a typo.

A missed space never hides another word, so these don't join:
- A word that has a vocabulary word's letters, capitals and accents aside. So "decrire" for "d'écrire" is wrong if "décrire" is listed, and "weekend" for "week-end" if "weekend" is.
- A word with a part that `check` calls a different word for its expected one. So "ilà" for "il a" is wrong if "à" is listed.
- A word of a listed compound, such as "quoiqu'il" for "quoi qu'il".

A *fault* is a different, missing or extra word. The words are lined up to have the fewest faults, then the most correct pairs, then the most forgiven ones. If ways still tie, the first mark where they differ decides: a pair comes first, then a join, then a missing word, and then an extra one. The first row that fits gives the sentence's verdict.

| The answer | Verdict |
|-|-|
| Is correct by `check` of the two whole texts | `:correct` |
| Has a fault, or has no words | `:wrong` |
| Has a join, or a pair that's a typo | `:typo` |
| Has a pair that's an accent slip | `:accent_slip` |
| Has the right words, and differs in what's around them | `:punctuation_slip` |

## Calls
| Call | What it does |
|-|-|
| `Vocabulary.new(words, case = :ignored)` | Builds the index, on several cores if it's large, and leaves out blank and repeated words. With `:significant`, "Essen" and "essen" are different words, and "haus" for "Haus" is a typo, but "maus" for "Haus" is a different word if "Maus" is listed. It fails with `TooLarge` at 2^30 words or 2^32 shortened forms. |
| `check(expected, answer, tolerance)` | Returns the verdict. `expected` needn't be in the vocabulary. The default is `Tolerance { one_edit_from: 3, two_edits_from: 8, max_edits: 2 }`. The first two count the expected word's letters, and have to be at least 2 and 3. A word shorter than `one_edit_from` is allowed no edits, whatever `two_edits_from` is. |
| `check_sentence(expected, answer, tolerance)` | Returns a `Marking { verdict, marks }`, which borrows both texts. The tolerance has the same default. No text is refused. |
| `near(typed, limit = 2)` | Returns every word within 0, 1 or 2 edits, closest first, each as it was first written. |
| `has(typed)` | Says whether that is one of the words, accents included. |
| `word_count()`, `table_bytes()` | Give the index's size. |

## Limits
These all follow from the rules, but a lesson may not want them.

A wrong answer can be forgiven:
- `check` can forgive a wrong word in a phrase, and a wrong number. "die Hund" for "der Hund" and "1985" for "1984" are typos. It also counts punctuation as a letter, so "parle." for "parles" is a typo even if "parle" is listed. `check_sentence` refuses all three.
- A wrong word can be forgiven inside a Chinese or Japanese clause. A script without spaces, such as those or Thai, is marked from one punctuation mark to the next. So "私は犬が好きです。" (dogs) for "私は猫が好きです。" (cats) is a typo, even if both animals are listed.
- Some signs in numbers and sums count as punctuation. So "5 mg" for ".5 mg", "3 / 4" for "3 * 4" and "50" for "50%" are punctuation slips.
- Greek's two small sigmas are one letter when case is ignored, so "λόγοσ" for "λόγος" is correct.
- An invisible joiner never tells two words apart. So Persian's نامهای is correct for the same letters with a non-joiner (U+200C) among them, even if both are listed.
- Only the whole run of a compound is looked up. So "wouldn't've" for "couldn't've" is a typo if the vocabulary only lists "wouldn't".
- A listed compound is still forgiven its punctuation, so "peut-être" for "peut être" is a punctuation slip.

A fair answer can be refused:
- Turkish I and İ don't pair with ı and i. Case pairs I with i, and ı and İ are those letters with an accent. So if iyi and ışık are listed, "iyi" for "İyi" and "ışık" for "Işık" are different words, while the misspelled "işık" for "Işık" is correct.
- The usual spelling, if it's listed, is refused for an expected word with stress marks. So "молоко" for "молоко́" is a different word if молоко is listed, and an accent slip if it isn't.
- A join is two words with no other typo. Three words run together ("lechatnoir"), a join with a further typo ("lecaht") and one word typed as two ("ch at") get no join, and are marked as any other words are.
- A symbol such as € isn't punctuation, so "5€" for "5 €" is wrong.

Some inputs are slow:
- `near` is far slower on Chinese words of two characters than the table under [Speed](#speed) says, since all such words are within two edits of each other. In a list of 80,000 words, two thirds of them that short, one call returned 55,000 words and took 6 ms.
- Phrases that share their first 16 letters are compared one by one, as that table's last row shows.
- Building is slow if thousands of words differ only in their accents, capitals aside, since its time grows with the square of their number: 1,000 take 4 ms, and 64,000 take 22 s.
- An answer with a fault or a join takes time, and a byte of memory, for each pair of an expected and a typed word. So 30,000 words against 30,000 take about 35 s and 1 GB.

## Korean and vowel signs
Korean has a letter for each key of the standard two-set keyboard, so 머거 for 먹어 is one edit. A jamo is the same letter whether it starts a syllable, ends one or stands loose. One that takes two keys, such as ㄺ or ㅘ, is two letters, and one that takes Shift, such as ㄲ, is one. A loose jamo differs from one in a syllable as an accent does, so ㅅㅏㄹㅏㅁ for 사람 is an accent slip.

These vowel signs are the same when they're typed in two parts, in any text. Other lookalikes aren't recognized, beyond Unicode's own equivalents.

| Script | Parts | Sign |
|-|-|-|
| Thai | U+0E40 twice | U+0E41 |
| Thai | U+0E4D U+0E32. A tone mark between them counts as typed before them. | U+0E33 |
| Lao | U+0EC0 twice | U+0EC1 |
| Lao | U+0ECD U+0EB2, with a tone mark as in Thai | U+0EB3 |
| Devanagari | U+093E with U+0945, U+0947 or U+0948, in either order | U+0949, U+094B or U+094C |
| Gujarati | U+0ABE with U+0AC5, U+0AC7 or U+0AC8, in either order | U+0AC9, U+0ACB or U+0ACC |

NOTES.md has the finer points of how text is read, such as which marks are accents.

## How it works
Words that are within two edits have a form in common, once each loses up to two letters. So words are filed under the hashes of their forms, which are never built or stored. A search hashes the answer's forms, and measures the distance to each word that it finds. Most of its time goes in cache misses, so the design is mainly about having few.

| File in core/ | Its job |
|-|-|
| intake, lookup | Leave out blank and repeated words, and look for a typed one in the two tables. |
| caseless | With case significant, keeps the words again as they're read with case ignored, and looks there before an answer is excused. |
| letters, hangul, vowel_signs, reading | Read text as letters and accents, and then as a byte for each. |
| forms | Hashes the first six letters of each form. Words with the same first eight letters are a group, and share at most 28 hashes. |
| form_table, form_filing, form_search | File each group under its hashes, in buckets of one cache line. |
| word_table | Finds a whole word. `check` only needs the forms for an answer with two slips. |
| word_list, words, matching | Keep each word in a record of 21 bytes, and measure 16 candidates at once. |
| diagonals, distance | Count edits: with no branch for words of up to 14 common letters, and plainly for the rest. |
| splitting, attempt | Divide a sentence and its answer into words, and find the answer's listed compounds. |
| pairs, joins | Hold the rule for a pair, and the rule for a join. |
| marking | Lines the words up, and gives each a mark. |
| many_pairs, lining_up | If an answer has a fault or a join, judge each typed word against every expected one, and find the best way to line them up. |

## Speed
These times are from a shared Xeon server with four cores, and vary by a quarter from run to run.

bench/lessons.stet is a lesson service. It builds a vocabulary, marks answers of which 60% are right, and calls `near` on each that is a different word. Run `stet build bench/lessons.stet -o tmp/lessons`, and then `tmp/lessons 500000 5000000`. Building takes 0.12 s, or 0.25 s on one core, and the 5,000,000 answers take 2.3 s on one. The vocabulary takes about 55 MB, and 25 MB more while it's built.

With case significant, those words take about 20 MB more, or 40 bytes each. That is a second copy of them, and a table of 3 MB that `table_bytes` counts. Building takes about half as long again, and the answers about a tenth longer. `check` with one slip takes about 0.07 µs more. To time that, give either benchmark `significant` as its last argument.

bench/main.stet times single calls, on a number of made-up words or a file of them:

| Vocabulary | Build | Tables | `check` with one slip | With two | `near` within 2 |
|-|-|-|-|-|-|
| The lesson service's 500,000 words | 0.12 s | 38 MB | 0.17 µs | 0.7 µs | 1.6 µs |
| 249,000 real words of 14 languages | 0.09 s | 27 MB | 0.15 µs | 0.6 µs | 3 µs |
| 80,000 made-up Chinese words | 0.04 s | 5 MB | 0.35 µs | 0.35 µs | 2 µs |
| 10,000 phrases with the same first 20 letters | 0.003 s | 0.06 MB | 0.2 µs | 260 µs | 490 µs |

Scripts other than Latin, Cyrillic and Greek take a slower path, as the third row shows. [Limits](#limits) lists the inputs that are much slower.

bench/sentences.stet times `check_sentence` on 500,000 words, and takes `significant` too:

| Expected | Answer | Case ignored | Case significant |
|-|-|-|-|
| 20 words | 20 words with a few slips and faults | 0.08 ms | 0.1 ms |
| 20 words | 100,000 words | 0.2 to 0.4 s | 0.3 to 0.5 s |
| 1,000 words | 1,000 words | 0.02 to 0.1 s | 0.03 to 0.1 s |

An answer with no fault and no join takes time in proportion to its length.

## What's proved
These hold for every word list, answer and tolerance. The compiler proves them from the claims in forgiving.stet and its helpers. Here a *listed* word is any text that was given to `Vocabulary.new` and isn't blank, and to *excuse* an answer is to call it a typo or an accent slip. A number in brackets only says which rule of NOTES.md a line belongs to.

Looking words up:
- `near` finds every listed word within the limit and no other, each with its number of edits, closest first (1).
- `has` knows each listed word, and nothing else.

Marking a word with `check`:
- An answer is `:correct` exactly when it's spelled as the expected word is (4).
- Another listed word is never excused, whatever its capitals (2). Nor is an answer that, capitals and accents aside, is a listed word and not the expected one.
- A blank is never excused (6).
- An accent slip has the expected word's letters. A typo is at least one edit away, and within the allowed edits.
- No typo is forgiven in a word shorter than `one_edit_from`, no two edits in one shorter than `two_edits_from`, and never more than `max_edits`.
- A slip within the allowed edits is always forgiven, unless it's another listed word in one of the two ways above, or is strictly closer to one. Then it never is (5).

Marking a sentence with `check_sentence`:
- Each word that was found in either text is in exactly one mark, in order, and is written at the byte that the mark gives (7).
- An answer is `:correct` exactly when it's spelled as the expected sentence is (4).
- Any other is forgiven exactly when it has words, and they can be lined up with the expected ones with no fault (8).
- A forgiven answer is a typo if it has a typo or a join. If not, it's an accent slip if it has one, and otherwise a punctuation slip.
- A pair gets `check`'s verdict, except that a typo is a different word if the expected word has a digit, and so is a slip in a listed compound that isn't just in capitals.
- No pair excuses another listed word (2).
- If a compound that was found is listed, whatever its capitals, none of its words joins, and none is forgiven unless it's the expected word, capitals aside (2).
- A joined word has exactly the letters of its two expected words (9). Capitals and accents aside, it never has a listed word's letters (2).
- Capitals aside, neither part of a joined word spells a listed word other than its expected one (2).
- Nothing joins if either word has a digit, or if `max_edits` is 0.

No call on a vocabulary panics, and `new`, `check`, `check_sentence`, `has` and `near` always end. `new` accepts any list of up to 2^26 texts.

Where the proofs stop:
- Reading a text as letters and accents is only tested. The proofs go by what `spell` in core/letters.stet says, with case ignored for "capitals aside". Edits are the textbook `distance` in core/distance.stet.
- Dividing a sentence into words, finding its compounds, and which part of a join gets each accent are only tested. The rules for sentences are about the pieces that those give.
- That a pair gets `check`'s verdict, and excuses no other listed word, isn't proved in one case: case is significant, and the first expected word isn't listed and is typed rightly but for its capitals. That pair's verdict is only tested.
- `new` has one possible panic, which is checked at run time: that a position in its table fits 32 bits. It would take billions of forms to get near that.
- The proofs assume that Stet's libraries do what they say, and that memory doesn't run out. They say nothing about speed.

`stet review --guards` still lists about 70 guards in the package, since a build only removes those with short proofs. The claims above show that none of them can fail in these calls, apart from the one in `new`. The lemmas are in core/proofs/ and proofs/.

## What's only tested
- What `spell` makes of a text, including that an accented letter is one letter (3), and that its fast path agrees with its rules. core/letters.tests has examples from several scripts. test/spelling.stet counts the letters in each of Unicode's characters, and tries each letter that comes apart into common accents, each mark in the nuktas' and voicing marks' classes, and each pair of characters on the fast path.
- That one slipped key in Korean is one edit (10), and that a vowel sign in parts is the sign itself. tests/korean.tests types each syllable and drawn slips on a plain keyboard, and tests/vowel_signs.tests tries each two characters of the four scripts.
- That repeated words are left out of `word_count` and `near`, that `near` writes a word as it was first given, and that equally close words come in vocabulary order. tests/any_text.tests compares those and the verdicts with a plain version, and test/large.stet compares `near` with a full scan of 100,000 words.
- Where a sentence divides into words, including that a number keeps its sign, that a blank has no words (6), and that a correct sentence has only correct pairs. core/splitting.tests has examples, and test/spelling.stet tries each of Unicode's characters.
- Which runs of words are compounds, and that a join is refused for one of its parts just when `check` would refuse that part alone (2). tests/any_sentence.tests compares both with a plain version.
- Which way the words are lined up if the answer is wrong, or if joins give it several ways with no fault, and exactly when a first word's small letter is forgiven. core/lining_up.tests and tests/any_sentence.tests compare those with a plain version that tries every way, and test/large.stet marks texts of up to 100,000 words.
- That a program which adds the package can be released. Its release proves some of these claims again, which takes a few minutes the first time. slow/release.sh tries each call and the demo. The gate doesn't run it, so run it after changing a claim or a proof.
- The answers that Limits gives as examples. Most are in tests/limits.tests.
- That the program under Getting started prints what's shown. test/readme.sh runs it with the commands there.
- The demo's feedback, the default tolerance, the size of the table of forms, and that words which begin alike share a group.
