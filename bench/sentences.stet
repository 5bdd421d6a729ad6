// Times `check_sentence` on 500,000 made-up words, with short sentences and with very long ones.

import forgiving { Case, Vocabulary }
import io
import random { Rng }
import ./language

fn main() -> u8 {
  case = match Env.args() {
    [] => Case.ignored
    ["significant"] => Case.significant
    else => return io.report(2, "usage: sentences [significant]")
  }

  var rng = random.new(1)
  text = language.word_list(edit rng, 500_000).join("\n")
  words = text.lines()
  vocabulary = Vocabulary.new(words, case)
  time("20 words with a few slips", vocabulary, List.filled_by(10_000, _ => {
    pairs = List.filled_by(20, _ => language.exercise(edit rng, words))
    language.Exercise {
      expected: pairs.map(pair => pair.expected).join(" "),
      answer: pairs.map(pair => pair.answer).join(" "),
    }
  }))

  // Words that are two slips apart cost the most, and Hindi takes the slow path too.
  stems: [Str] = ["Présenterions", "विश्वविद्यालय"]
  for (expected_count, typed_count) in [(20, 100_000), (1000, 1000)] {
    title = "{typed_count} words for {expected_count}"
    time("{title}, unrelated", vocabulary, [
      language.Exercise {
        expected: rng.sample(words, expected_count).join(" "),
        answer: rng.sample(words, typed_count).join(" "),
      },
    ])

    time("{title}, all joins", vocabulary, [
      language.Exercise {
        expected: "{stems[0]} ".repeat(expected_count),
        answer: "{stems[0]}{stems[0]} ".repeat(typed_count),
      },
    ])

    // Each part has lost its accent, so it has to be looked up.
    time("{title}, all joins with slips", vocabulary, [
      language.Exercise {
        expected: "{stems[0]} ".repeat(expected_count),
        answer: "PresenterionsPresenterions ".repeat(typed_count),
      },
    ])

    time("{title}, all compounds", vocabulary, [
      language.Exercise {
        expected: rng.sample(words, expected_count).join(" "),
        answer: "{stems[0]}-{stems[1]} ".repeat(typed_count / 2),
      },
    ])

    for stem in stems {
      time("{title}, all like {stem}", vocabulary, [
        language.Exercise {
          expected: variants(edit rng, stem, expected_count),
          answer: variants(edit rng, stem, typed_count - 1) + " non",  // With no fault, it's quick.
        },
      ])
    }
  }

  0
}

// Each is the stem with one letter replaced.
fn variants(edit rng: Rng, stem: Str, count: Size) -> Text {
  List
    .filled_by(count, _ => {
      var chars = stem.char_list()
      chars[rng.below(chars.size)] = Char(u8('a' + rng.below(26)))
      Text.from_chars(chars)
    })
    .join(" ")
}

fn time(title: Str, vocabulary: Vocabulary, exercises: [language.Exercise]) {
  start = Clock.monotonic()
  marks = exercises.sum(one => vocabulary.check_sentence(one.expected, one.answer).marks.size)
  micros = (Clock.monotonic() - start).micros() / exercises.size
  Console.print("{micros.with_commas().pad_start(10)} µs  {title}: {marks} marks")
}
