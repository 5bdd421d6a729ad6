// Times a lesson service: it builds one vocabulary, marks many answers, and looks for the words
// near each answer that is a different word. The words are made up, or come from a file.

import forgiving { Case, Verdict, Vocabulary }
import io
import random
import ./language
import ./word_source

// Answers are made a batch at a time, to save memory. Making them empties the processor's caches,
// so a batch is large enough for that not to matter.
const batch_size = 200_000

fn main() -> u8 {
  (source, answers, case) = match Env.args() {
    [source, answers] => (source, answers, Case.ignored)
    [source, answers, "significant"] => (source, answers, Case.significant)
    else => return usage()
  }

  answer_count = answers.to_int() else return usage()
  var rng = random.new(1)
  text = word_source.load(source, count => language.word_list(edit rng, count))
  words = text.lines()
  if words.is_empty() { return usage() }

  start = Clock.monotonic()
  vocabulary = Vocabulary.new(words, case)
  building = Clock.monotonic() - start

  var marking = 0s, verdict_counts = [0; 4], match_count = 0, digest = u64(0)
  for done in 0..answer_count by batch_size {
    batch = List.filled_by(min(batch_size, answer_count - done), _ => {
      language.exercise(edit rng, words)
    })

    before = Clock.monotonic()
    for one in batch {
      verdict = vocabulary.check(one.expected, one.answer)
      verdict_counts[Int(verdict)] += 1
      if verdict is :different_word {
        for found in vocabulary.near(one.answer) {
          match_count += 1
          digest = digest *% 31 +% u64(found.word.size * 3 + found.edits)
        }
      }
    }

    marking += Clock.monotonic() - before
  }

  for verdict in Verdict.all {
    Console.print("{verdict.name}: {verdict_counts[Int(verdict)]}")
  }

  Console.print("{match_count} near words, with the digest {digest.hex(16)}")
  Log.line("{vocabulary.word_count()} words, in a table of {vocabulary.table_bytes()} bytes")
  Log.line("build {building.ms()} ms, mark and search {marking.ms()} ms")
  0
}

fn usage() -> u8 {
  io.report(2, "usage: lessons (WORD_COUNT | WORD_FILE) ANSWER_COUNT [significant]")
}
