// Compares `check_sentence` with a plain version, which knows the words that each text was made
// from, asks `check` about every pair of them, and tries every way to line them up.

import forgiving { Case, Mark, Marking, SentenceVerdict, Tolerance, Verdict, Vocabulary, Written }
import random { Rng }
import unicode
import ./plain

// `runs` has the first and the last word of each run that apostrophes and hyphens link.
data Sentence { text: Text, words: List<(Text, Size)>, runs: List<(Size, Size)> }

fn Sentence.stretch(self, first: Size, last: Size) -> Str {
  @text[@words[first].1..@words[last].1 + @words[last].0.size]
}

data Lesson { listed: List<Text>, vocabulary: Vocabulary, case: Case, tolerance: Tolerance }

fn folded(word: Str) -> Text { unicode.lower(word).replace("’", "'") }

fn Lesson.is_in_listed_compound(self, answer: Sentence, at: Size) -> Bool {
  answer.runs.any(((first, last)) => {
    first <= at <= last
      and first < last
      and @listed.any(word => folded(word) == folded(answer.stretch(first, last)))
  })
}

fn Lesson.pair_verdict(self, expected: Str, answer: Str, is_first: Bool) -> Verdict {
  var verdict = @vocabulary.check(expected, answer, @tolerance)
  first = expected.first_chars(1)
  small = unicode.lower(first) + expected[first.size..]
  if @case is :significant and is_first and not @vocabulary.has(expected) {
    if answer == small and small != expected and @tolerance.max_edits != 0 { verdict = :typo }
  }

  if expected.has('1') and verdict is :typo { :different_word } else { verdict }
}

fn Lesson.letters(self, word: Str) -> Text {
  bare = word.replace("á", "a").replace("Á", "A").replace("œ", "oe").replace("Œ", "OE")
  if @case is :ignored { unicode.lower(bare) } else { bare }
}

fn Lesson.joins(self, first: Str, second: Str, answer: Str) -> Bool {
  head = answer.first_chars(first.char_count())
  @is_forgiven_part(first, head)
    and @is_forgiven_part(second, answer[head.size..])
    and @tolerance.max_edits != 0
    and not @listed.any(word => @letters(folded(word)) == @letters(folded(answer)))
}

fn Lesson.is_forgiven_part(self, expected: Str, part: Str) -> Bool {
  @letters(part) == @letters(expected)
    and not expected.has('1')
    and @vocabulary.check(expected, part, @tolerance) is not :different_word
}

fn Lesson.marking(self, expected: Sentence, answer: Sentence) -> Marking {
  wanted = expected.words.map(word => Written { text: word.0, start: word.1 })
  typed = answer.words.map(word => Written { text: word.0, start: word.1 })
  in_compound = List.filled_by(typed.size, j => @is_in_listed_compound(answer, j))
  verdicts = List.filled_by(wanted.size, i => List.filled_by(typed.size, j => {
    if in_compound[j] and folded(typed[j].text) != folded(wanted[i].text) {
      Verdict.different_word
    } else {
      @pair_verdict(wanted[i].text, typed[j].text, i == 0)
    }
  }))

  joins = List.filled_by(max(wanted.size - 1, 0), i => List.filled_by(typed.size, j => {
    not in_compound[j] and @joins(wanted[i].text, wanted[i + 1].text, typed[j].text)
  }))

  way = plain.best_way(
    wanted.size,
    typed.size,
    (a, b) => verdicts[a][b].name,
    (a, b) => joins[a][b],
  )
  var marks = List<Mark>(), found = List<Verdict>(), i = 0, j = 0
  for step in way.chars {
    found.push(match step {
      'p' => verdicts[i][j]
      'j' => :typo
      else => :different_word
    })

    marks.push(match step {
      'p' => :pair(wanted[i], typed[j], verdicts[i][j])
      'j' => :join(wanted[i], wanted[i + 1], typed[j])
      'm' => :missing(wanted[i])
      else => :extra(typed[j])
    })

    i += Int(step != 'e') + Int(step == 'j')
    j += Int(step != 'm')
  }

  verdict: SentenceVerdict = if @vocabulary.check(expected.text, answer.text) is :correct {
    :correct
  } else if found.has(:different_word) or typed.is_empty() {
    :wrong
  } else if found.has(:typo) {
    :typo
  } else if found.has(:accent_slip) {
    :accent_slip
  } else {
    :punctuation_slip
  }

  Marking { verdict, marks }
}

// With so few letters, words are often close to each other. The last takes the slow path.
const keys: List<Char> = "aaaáábbbAÁBœ1ա".char_list()
const gaps: List<Text> = [" ", " ", " ", " ", "  ", ", ", "’ ", " \u{200b}\u{a0}", "--"]
const links: List<Text> = ["'", "’", "-"]

fn any_key(edit rng: Rng) -> Char { keys[rng.below(keys.size)] }

fn any_word(edit rng: Rng, pool: [Text]) -> Text { pool[rng.below(pool.size)] }

fn with_slip(edit rng: Rng, word: Str) -> Text {
  var chars = word.char_list()
  at = rng.below(chars.size)
  match rng.below(6) {
    0 => chars[at] = any_key(edit rng)
    1 if chars.size > 1 => _ = chars.remove(at)
    2 => chars[0] = unicode.upper_char(chars[0])
    3 => chars[0] = unicode.lower_char(chars[0])
    4 => chars = word.replace("á", "a").char_list()
    else => chars.insert(at, any_key(edit rng))
  }

  Text.from_chars(chars)
}

fn sentence_of(edit rng: Rng, words: [Text]) -> Sentence {
  var sentence = Sentence { text: if rng.chance(0.1) { "¿" } else { "" }, words: [], runs: [] }
  var first: Size = 0
  for at, word in words {
    // The second of two hyphens doesn't come right after a word.
    sign = if sentence.text.ends_with("--") and word.starts_with("1") { "-" } else { "" }
    sentence.words.push((sign + word, sentence.text.size - sign.size))

    // A sign leaves just one hyphen between its word and the one before.
    if sign == "-" and sentence.runs.pop() is some(run) { first = run.0 }

    // One mark between two digits would make one word of two.
    is_in_number = word.ends_with("1") and words.get(at + 1)?.starts_with("1") == true
    is_linked = at + 1 < words.size and not is_in_number and rng.chance(0.4)
    sentence.text.add(word + any_word(edit rng, if is_linked { links } else { gaps }))
    if not is_linked {
      sentence.runs.push((first, at))
      first = at + 1
    }
  }

  sentence
}

// Some stretches of neighboring words, which may or may not be whole runs.
fn some_stretches(edit rng: Rng, sentence: Sentence) -> List<Text> {
  var stretches = List<Text>()
  for last in 0..sentence.words.size {
    for first in 0..last {
      stretch = sentence.stretch(first, last)
      match rng.below(5) {
        0 => stretches.push(stretch)
        1 => stretches.push(unicode.upper(stretch).replace("'", "’"))
        2 => stretches.push(with_slip(edit rng, stretch))
        else => {}
      }
    }
  }

  stretches
}

test "sentences of words that are alike get the plain marking" (seed: u32, case: Case) {
  var rng = random.new(seed)
  stem = List.filled_by(rng.between(1, 4), _ => any_key(edit rng))
  var pool: List<Text> = [Text.from_chars(stem)]
  for _ in 0..9 { pool.push(with_slip(edit rng, any_word(edit rng, pool))) }
  singles = rng.sample(pool, 3)
    + List.filled_by(9, _ => any_word(edit rng, pool) + any_word(edit rng, pool))
  tolerance = Tolerance {
    one_edit_from: rng.between(2, 3),
    two_edits_from: rng.between(3, 4),
    max_edits: min(rng.below(5), 2),
  }

  for _ in 0..5 {
    wanted = List.filled_by(rng.below(5), _ => any_word(edit rng, pool))
    var typed = List<Text>()
    for word in wanted {
      match rng.below(8) {
        0 => {}
        1 | 2 => typed.push(any_word(edit rng, pool))
        3 | 4 => typed.push(with_slip(edit rng, word))
        else => typed.push(word)
      }
    }

    if rng.chance(0.3) {
      typed.insert(rng.below(typed.size + 1), any_word(edit rng, pool))
    }

    // The answer is tried again with each of its gaps left out, one after another.
    expected = sentence_of(edit rng, wanted)
    loop {
      answer = sentence_of(edit rng, typed)
      listed = singles + some_stretches(edit rng, answer)
      vocabulary = Vocabulary.new(listed.map(word => word[..]), case)
      expect vocabulary.check_sentence(expected.text, answer.text, tolerance)
        == Lesson { listed, vocabulary, case, tolerance }.marking(expected, answer)
      if typed.size < 2 { break }
      at = rng.below(typed.size - 1)
      next = typed.remove(at + 1)
      typed[at].add(next)
    }
  }
}

test "the right sentence has only correct pairs, however it's encoded" (text: Text, case: Case) {
  answer = " \u{200b}" + unicode.nfd(text).replace("'", "ʼ").replace(" ", "\u{a0}\t")
  marking = Vocabulary.new([text], case).check_sentence(text, answer)
  expect marking.verdict == :correct
  expect marking.marks.all(mark => mark is :pair(_, _, :correct))
}

test "a word joins just if it has no listed word's letters, and neither part is refused alone" (
  seed: u32,
  case: Case,
) {
  var rng = random.new(seed)
  words = plain.all_words("aáAÁ", 2).filter(word => not word.is_empty())
  listed = rng.sample(words, 3) + [any_word(edit rng, words) + any_word(edit rng, words)]
  vocabulary = Vocabulary.new(listed.map(word => word[..]), case)
  lesson = Lesson { listed, vocabulary, case, tolerance: Tolerance {} }
  expected =
    sentence_of(edit rng, List.filled_by(rng.between(2, 4), _ => any_word(edit rng, words)))
  for head in words {
    for tail in rng.sample(words, 4) {
      answer = sentence_of(edit rng, [head + tail])
      expect vocabulary.check_sentence(expected.text, answer.text)
        == lesson.marking(expected, answer)
    }
  }
}
