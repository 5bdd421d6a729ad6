// Tries a vocabulary of a whole language's size, where ids are wide and fingerprints are short.

import forgiving { Match, SentenceVerdict, Vocabulary }
import random { Rng }
import /bench/language
import /bench/sample
import /bench/typing { capitalized, latin_keys, mistype }
import /core/distance { edits_between }
import /core/letters { spell }

fn main() {
  find_mistyped_words()
  var rng = random.new(8)

  // This many words are filed in several rounds and parts, and overflow many buckets.
  words = language.word_list(edit rng, 100_000)
  compare_with_full_scan(edit rng, words.join("\n").lines())
  mark_with_wrong_capitals(words)
  mark_long_texts(words.join("\n").lines())
  mark_long_runs()

  // These make crowds, and some are too long for a record.
  openings = ["je veux ", "je vais ", "je voudrais "]
  phrases = List.filled_by(20_000, at => openings[at % 3] + words[at / 2])
  compare_with_full_scan(edit rng, phrases.join("\n").lines())
}

fn compare_with_full_scan(edit rng: Rng, words: [Str]) {
  vocabulary = Vocabulary.new(words)
  bare_words = words.map(word => spell(word, :ignored).letters)
  for _ in 0..500 {
    answer = language.exercise(edit rng, words).answer
    typed = spell(answer, :ignored).letters
    var scanned = List<Match>()
    for at, bare in bare_words {
      if edits_between(typed, bare, 2) is some(edits) {
        scanned.push(Match { word: words[at], edits })
      }
    }

    scanned.sort_by_int(found => found.edits)
    if vocabulary.near(answer) != scanned { panic("near doesn't agree with a full scan") }
  }
}

// Every other word is listed with a capital, and each is typed the other way.
fn mark_with_wrong_capitals(words: [Text]) {
  forms = words.map(word => [capitalized(word), word])
  listed = List.filled_by(words.size, at => forms[at][at % 2])
  vocabulary = Vocabulary.new(listed.join("\n").lines(), :significant)
  var seen = Map<List<Char>, Int>()
  for word in words { seen.increment(spell(word, :ignored).letters) }

  for at in 1..words.size {
    typed = forms[at][1 - at % 2]

    // The word before is usually of the same family, and so only an edit or two away.
    if vocabulary.check(listed[at - 1], typed) is not :different_word {
      panic("a real word with the wrong capital was excused")
    }

    letters = spell(typed, :ignored).letters
    is_forgivable = letters.size >= 3 and seen.get(letters) == 1
    if is_forgivable and vocabulary.check(listed[at], typed) is not :typo {
      panic("the right word with the wrong capital wasn't forgiven")
    }
  }
}

fn mark_long_texts(words: [Str]) {
  vocabulary = Vocabulary.new(words)
  all = words.join(" ")

  // Trying each of these words against each would take minutes, and gigabytes.
  same = vocabulary.check_sentence(all, all + ".")
  if same.verdict != :punctuation_slip or same.marks.size != words.size {
    panic("a long text wasn't forgiven its full stop")
  }

  expect_marks(vocabulary, List.filled_by(20, at => words[at * 4999]), words, 20)
  expect_marks(vocabulary, words[..1000], words[300..1300], 700)

  // Every other space is left out.
  joined = List.filled_by(500, at => words[2 * at] + words[2 * at + 1])
  expect_joins(vocabulary, words[..1000], joined.join(" "), :typo)
  expect_joins(vocabulary, words[..20], "{joined.join(" ")} ".repeat(200), :wrong)
}

// Looking a run up again for each of its words would take minutes.
fn mark_long_runs() {
  (expected, run) = ("chat ".repeat(100_000), "chat-".repeat(99_999) + "caht")
  if Vocabulary.new([]).check_sentence(expected, run).verdict != :typo {
    panic("a typo in a long run wasn't forgiven")
  }

  marks = Vocabulary.new([run]).check_sentence("cath", run).marks
  if marks.size != 100_000 or marks[0] is not :pair(_, _, :different_word) {
    panic("a word of a long listed compound was excused")
  }
}

fn expect_joins(vocabulary: Vocabulary, wanted: [Str], answer: Str, verdict: SentenceVerdict) {
  marking = vocabulary.check_sentence(wanted.join(" "), answer)
  if marking.verdict != verdict
      or marking.marks.count(mark => mark is :join(_, _, _)) * 2 != wanted.size {
    panic("{wanted.size} words weren't joined in twos")
  }
}

// The texts have `shared` words in common, and the rest are missing or extra.
fn expect_marks(vocabulary: Vocabulary, wanted: [Str], typed: [Str], shared: Int) {
  (expected, answer) = (wanted.join(" "), typed.join(" "))
  marking = vocabulary.check_sentence(expected, answer)
  if marking.verdict != :wrong
      or marking.marks.count(mark => mark is :pair(_, _, :correct)) != shared
      or marking.marks.count(mark => mark is :missing(_)) != wanted.size - shared
      or marking.marks.count(mark => mark is :extra(_)) != typed.size - shared {
    panic("{typed.size} words weren't lined up with {wanted.size}")
  }
}

fn find_mistyped_words() {
  var rng = random.new(7)
  text = sample.words(edit rng, 200_000).join("\n")
  words = text.lines()
  real_words = Set.of(words.map(word => "{word}"))
  vocabulary = Vocabulary.new(words)
  if vocabulary.word_count() != real_words.size { panic("a word was lost or kept twice") }

  for word in words {
    if not vocabulary.has(word) { panic("a word is missing") }
    typed = mistype(edit rng, word, latin_keys, 1)
    if not vocabulary.near(typed, 1).any(found => found.word == word) {
      panic("a word one edit away wasn't found")
    }

    is_other_word = typed != word and real_words.has(typed)
    if is_other_word and vocabulary.check(word, typed) is not :different_word {
      panic("a real word was excused")
    }
  }

  for word in rng.sample(words, 20_000) {
    typed = mistype(edit rng, word, latin_keys, 1)
    if not vocabulary.near("x{typed}", 2).any(found => found.word == word) {
      panic("a word two edits away wasn't found")
    }
  }
}
