// Makes up a language's word list, and a learner's answers to lessons in it.

import random { Rng }
import unicode
import ./typing

// In these lists, a part is repeated to make it more common.
data Script {
  onsets: Str,
  vowels: Str,
  codas: Str,
  paradigms: Str,
  accented: Str,
  bare: Str,
  keys: Str,
}

const latin = Script {
  onsets: "b c c ch d d f g h j l l m m n n p p pl pr qu r r s s st t t tr v z br cr gr",
  vowels: "a a a a a e e e e e i i i i o o o o u u u ou ai au ie a e i o y é è â",
  codas: "n n r r s l m t c",
  paradigms: """
    - s
    - e s es
    o a os as ito ita
    - e en er es em ern
    er e es ons ez ent é ée és ant ais ait ions iez aient era erai erez
    ar o as a amos áis an é aste ó aba abas aban ará aré aría ando ado ada
    ir is it issons issez issent i ie ira irai irons
    """,
  accented: "éèâáóíêô",
  bare: "eeaaoieo",
  keys: typing.latin_keys,
}

const cyrillic = Script {
  onsets: "б в в г д д ж з к к л л м м н н п п пр р р с с ст т т тр х ч ш",
  vowels: "а а а а о о о о о е е е е и и и у у ы я а о е и ё ай",
  codas: "н н р с л м т к в",
  paradigms: """
    - а у ом е ы ов ам ами ах
    а ы е у ой - ам ами ах
    ый ая ое ые ого ой ому ую ым ых ыми ом
    ать аю аешь ает аем аете ают ал ала ало али ай айте ая
    ти у ёшь ёт ём ёте ут и ите
    """,
  accented: "ёй",
  bare: "еи",
  keys: "абвгдежзийклмнопрстуфхцчшщ",
}

// Each family is one stem with the endings of a paradigm. Seven in ten are in Latin letters.
pub fn word_list(edit rng: Rng, count: Size) -> List<Text> {
  var seen = Set<Text>()
  while seen.size < count {
    script = if rng.chance(0.7) { latin } else { cyrillic }
    stem = make_stem(edit rng, script)
    paradigms = script.paradigms.lines()
    for ending in paradigms[rng.below(paradigms.size)].words() {
      if seen.size < count { seen.add(stem + ending.trim_prefix("-")) }
    }
  }

  seen.keys()
}

fn make_stem(edit rng: Rng, script: Script) -> Text {
  syllables = [1, 1, 2, 2, 2, 2, 2, 2, 3, 3, 3, 3, 4, 4][rng.below(14)]
  var stem = ""
  for _ in 0..syllables {
    stem.add(any_of(edit rng, script.onsets))
    stem.add(any_of(edit rng, script.vowels))
    if rng.chance(0.2) { stem.add(any_of(edit rng, script.codas)) }
  }

  stem + any_of(edit rng, script.onsets)
}

fn any_of(edit rng: Rng, parts: Str) -> Text {
  all = parts.words().list()
  all[rng.below(all.size)]
}

pub data Exercise { expected: Text, answer: Text }

// Of 100 answers, 60 are correct, 10 have the wrong accents, 15 have one slip and 5 have two, 5 are
// a neighbor in the word list, and 5 are unrelated.
pub fn exercise(edit rng: Rng, words: [Str]) -> Exercise {
  kind = rng.below(100)
  var at = rng.below(words.size)
  if 60 <= kind < 70 {
    for _ in 0..10 {
      if not has_accent(words[at]) { at = rng.below(words.size) }
    }
  }

  word = words[at]
  var expected = "{word}"
  var answer = match kind {
    0..=59 => "{word}"
    60..=69 => with_wrong_accents(edit rng, word)
    70..=84 => with_slip(edit rng, word)
    85..=89 => with_slip(edit rng, with_slip(edit rng, word))
    90..=94 => "{words[(at + 1) % words.size]}"
    95..=97 => "{words[rng.below(words.size)]}"
    else => make_stem(edit rng, script_of(word))
  }

  if rng.below(20) == 0 {
    for _ in 0..rng.between(1, 4) {
      other = words[rng.below(words.size)]
      (before, after) = if rng.chance(0.5) { ("{other} ", "") } else { ("", " {other}") }
      expected = "{before}{expected}{after}"
      answer = "{before}{answer}{after}"
    }
  }

  match rng.below(20) {
    0 => answer.add(" ")
    1 => answer = typing.capitalized(answer)
    else => {}
  }

  Exercise { expected, answer }
}

fn script_of(word: Str) -> Script {
  if word.chars.any(c => c is 'а'..='я') { cyrillic } else { latin }
}

fn has_accent(word: Str) -> Bool { unicode.nfd(word) != word }

// Usually leaves the accents out, and sometimes types another.
fn with_wrong_accents(edit rng: Rng, word: Str) -> Text {
  script = script_of(word)
  accented = script.accented.char_list()
  bare = script.bare.char_list()
  Text.from_chars(word.char_list().map(c => {
    at = accented.find(c) else return c
    if c == 'é' and rng.chance(0.3) { 'è' } else { bare[at] }
  }))
}

fn with_slip(edit rng: Rng, word: Str) -> Text {
  typing.mistype(edit rng, word, script_of(word).keys, 1)
}
