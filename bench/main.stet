// Times the package. The argument is a number of words to make up, or a file with one on each line.

import forgiving { Case, Vocabulary }
import io
import random
import ./language { Exercise }
import ./sample
import ./typing
import ./word_source

const exercise_count = 200_000

fn main() -> u8 {
  (source, case) = match Env.args() {
    [source] => (source, Case.ignored)
    [source, "significant"] => (source, Case.significant)
    else => return io.report(2, "usage: bench (WORD_COUNT | WORD_FILE) [significant]")
  }

  var rng = random.new(1)
  text = word_source.load(source, count => sample.words(edit rng, count))
  words = text.lines()
  if words.is_empty() { return io.report(2, "bench: there are no words") }

  start = Clock.monotonic()
  vocabulary = Vocabulary.new(words, case)
  Console.print("{vocabulary.word_count()} words, built in {(Clock.monotonic() - start).ms()} ms")
  Console.print("table: {vocabulary.table_bytes().with_commas()} bytes")

  for slips in 0..=2 {
    exercises = List.filled_by(exercise_count, _ => {
      expected = words[rng.below(words.size)]
      Exercise { expected, answer: typing.mistype(edit rng, expected, typing.latin_keys, slips) }
    })

    time(
      "check, {slips} slips",
      "typos",
      exercises,
      one => Int(vocabulary.check(one.expected, one.answer) is :typo),
    )
    time(
      "near, limit {slips}",
      "matches",
      exercises,
      one => vocabulary.near(one.answer, slips).size,
    )
  }

  0
}

fn time(title: Str, unit: Str, exercises: [Exercise], run: fn(Exercise) -> Int) {
  start = Clock.monotonic()
  total = exercises.sum(exercise => run(exercise))
  nanoseconds = (Clock.monotonic() - start).micros() * 1000 / exercises.size
  Console.print("{title.pad_end(15)} {"{nanoseconds}".pad_start(7)} ns a call, {total} {unit}")
}
