import forgiving { Case, Match, Vocabulary, Written }
import random
import unicode
import /bench/typing { mistype }
import ./plain

fn korean_words() -> List<Str> { "먹어 사람 학교 일기 사과".words().list() }

test "one slipped key in Korean is a typo, and is found" {
  (expected, answer) = each(
    ("먹어", "머거"),
    ("사람", "살마"),
    ("학교", "학ㄱ"),
    ("학교", "하교"),
    ("일기", "읽"),
    ("사과", "사가ㅗ"),
  )

  korean = Vocabulary.new(korean_words())
  expect korean.check(expected, answer) == :typo
  expect korean.near(answer, 1) == [Match { word: expected, edits: 1 }]
}

test "loose jamo are an accent slip" {
  korean = Vocabulary.new(korean_words())
  expect korean.check("사람", "ㅅㅏㄹㅏㅁ") == :accent_slip
  expect not korean.has("ㅅㅏㄹㅏㅁ")
}

test "another Korean word is never excused" {
  expect Vocabulary.new(korean_words() + ["하교"]).check("학교", "하교") == :different_word
}

test "a Korean sentence is forgiven a missed space or a slipped key" {
  korean = Vocabulary.new(["학교에", "가요"])
  joined = korean.check_sentence("학교에 가요", "학교에가요")
  expect joined.verdict == :typo
  expect joined.marks == [
    :join(
      Written { text: "학교에", start: 0 },
      Written { text: "가요", start: 10 },
      Written { text: "학교에가요", start: 0 },
    ),
  ]

  slipped = korean.check_sentence("학교에 가요", "학교에 갸요")
  expect slipped.verdict == :typo and slipped.marks is [:pair(_, _, :correct), :pair(_, _, :typo)]
}

// The two-set keyboard, by the Latin letters on its keys. Each list is in Unicode's order.
const starts: List<Str> = "r R s e E f a q Q t T d w W c z x v g".words().list()
const vowels: List<Str> = "k o i O j p u P h hk ho hl y n nj np nl b m ml l".words().list()

const ends: List<Str> =
  "r R rt s sw sg e f fr fa fq ft fx fv fg a q qt t T d w c z x v g".words().list()

const loose: List<Str> =
  "r R rt s sw sg e E f fr fa fq ft fx fv fg a q Q qt t T d w W c z x v g".words().list() + vowels

fn char_at(number: Int) -> Char { Char.of(u32(number)) else panic("Hangul has no surrogates") }

// The place in `jamo` of the longest one that `keys` begins with.
fn next_of(jamo: [Str], keys: Str) -> Size? {
  jamo.find(keys.first_bytes(2)) else jamo.find(keys.first_bytes(1))
}

// What the keyboard writes. A consonant before a vowel always starts a syllable.
fn written(keys: Str) -> Text {
  var text = "", end = keys.size
  for at in reverse 0..keys.size {
    starts_syllable = starts.has(keys[at..at + 1]) and next_of(vowels, keys[at + 1..]) is not none
    if starts_syllable or at == 0 {
      text = syllable_and_rest(keys[at..end]) + text
      end = at
    }
  }

  text
}

fn syllable_and_rest(keys: Str) -> Text {
  var text = "", at = 0
  if next_of(starts, keys) is some(start) and next_of(vowels, keys[1..]) is some(vowel) {
    at = 1 + vowels[vowel].size
    var number = 0xac00 + (start * 21 + vowel) * 28
    if next_of(ends, keys[at..]) is some(end) {
      number += end + 1
      at += ends[end].size
    }

    text.push_char(char_at(number))
  }

  while next_of(loose, keys[at..]) is some(jamo) {
    text.push_char(char_at(0x3131 + jamo))
    at += loose[jamo].size
  }

  text
}

test written {
  "ajrdj"  => "먹어"
  "ajrj"   => "머거"
  "gkrr"   => "학ㄱ"
  "tkrkh"  => "사가ㅗ"
  "dlfr"   => "읽"
  "dlfrl"  => "일기"
  "hkRhkE" => "ㅘ꽈ㄸ"
}

test "every syllable and loose jamo has the letters of its keys" {
  vocabulary = Vocabulary.new([])
  syllables = starts.flat_map(start => {
    vowels.flat_map(vowel => ([""] + ends).map(end => "{start}{vowel}{end}"))
  })

  for keys in syllables + loose.filter(jamo => jamo.size == 2).map(jamo => "{jamo}") {
    one_by_one = keys.char_list().map(key => written("{key}")).join("")
    expect vocabulary.check(written(keys), one_by_one) == :accent_slip
  }
}

test "Korean words are as many edits apart as their keys are" (seed: u32, case: Case) {
  var rng = random.new(seed)
  keyboard = loose.filter(jamo => jamo.size == 1).join("")
  keys = List
    .filled_by(rng.between(2, 4), _ => {
      end = if rng.chance(0.5) { ends[rng.below(ends.size)] } else { "" }
      "{starts[rng.below(starts.size)]}{vowels[rng.below(vowels.size)]}{end}"
    })
    .join("")

  word = written(keys)
  vocabulary = Vocabulary.new([word], case)
  for _ in 0..10 {
    once = mistype(edit rng, keys, keyboard, 1)
    for slipped in [once, mistype(edit rng, once, keyboard, 1)] {
      edits = plain.distance(keys.char_list(), slipped.char_list())
      found = vocabulary.near(written(slipped)).map(one => Int(one.edits))
      expect if edits <= 2 { found == [edits] } else { found.is_empty() }
    }

    if once != keys { expect vocabulary.check(word, written(once)) == :typo }
  }
}

test "the same keys are only correct if they make the same syllables" {
  jamo = "\u{1100}\u{1109}\u{1169}\u{1161}\u{116a}\u{11a8}\u{11ba}\u{11aa}ㄱㅅㄳㅗㅏㅘ"
  texts = plain.all_words(jamo, 3)
  vocabulary = Vocabulary.new(texts.map(text => text[..]))
  expect vocabulary.word_count() == texts.size - 1
  for text in texts { expect vocabulary.check(text, unicode.nfc(text)) == :correct }
}
