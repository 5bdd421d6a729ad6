// Makes up a simple vocabulary.

import random { Rng }

const onsets: List<Text> = "b c ch d f g j l m n p pr qu r s t tr v".words().map(part => "{part}")
const rhymes: List<Text> = "a e i o u a e i é è ou an on er â".words().map(part => "{part}")
const endings: List<Text> = ["", "s", "nt", "rons", "rez"]

// Words come in families that share a stem, as they do in a real language. A few are repeats.
pub fn words(edit rng: Rng, count: Size) -> List<Text> {
  var all = List<Text>()
  while all.size < count {
    var stem = ""
    for _ in 0..rng.between(2, 5) {
      stem.add(onsets[rng.below(onsets.size)])
      stem.add(rhymes[rng.below(rhymes.size)])
    }

    for ending in endings.first_items(count - all.size) { all.push(stem + ending) }
  }

  all
}
