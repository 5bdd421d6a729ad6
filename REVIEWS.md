# Reviews

## 2027-01-08, at f58ceff
Tried through a built caller that isn't committed:
- 20,000 each of `check`, `near` and `check_sentence` against a model written apart in Python, with both settings of case, many tolerances, ties, joins, signs, invisible characters and several scripts. None differed.
- 12,000 slips of known words, in lists of 500,000 Latin, Korean, Hindi and Chinese words. `near` missed none, and answers of 100,000 words took about a second at most.
- A word of ten million letters, a million accents on one letter, and a million invisible characters. Nothing panicked, and the slowest took 2 s.
- The demo, and by hand the limits that README.md and NOTES.md name.

Below, case is ignored and the tolerance is the default, unless it says otherwise.

### Bugs
1. **In a sentence, another real word is excused as a typo if it has an apostrophe.**
   - Input: the vocabulary is I, go, could, would, couldn't, wouldn't. Call `check_sentence("I couldn't go.", "I wouldn't go.")`.
   - Right: `:wrong`. SPEC.md says that an answer that spells another real word is never excused as a typo, and `check("couldn't", "wouldn't")` is `:different_word`.
   - Got: `:typo`, with "wouldn" as a typo for "couldn". So it is when the one word is the whole answer, and for "hadn't" for "hasn't", "hasn't" for "wasn't", and "quoiqu'il" for "quoi qu'il" (a join), with each of those listed.
   - This keeps to the letter of the limit "Only single words are judged". But that limit's example is a harmless hyphen, and here ordinary English with a whole word list has the wrong verb forgiven.
2. **Thai's vowel sign am is two letters when it's typed in parts.**
   - Input: the vocabulary is ทำงาน, whose ำ is U+0E33. The answer is ทํางาน, which looks the same, and has that sign's two parts, U+0E4D U+0E32.
   - Right: `check` says `:correct`, as it does for Bengali's o in parts, and `near(answer, 1)` finds the word. NOTES.md says that each vowel sign of Thai "is one letter, even if it's typed in parts".
   - Got: `:different_word`, and `near(answer, 1)` is empty. `near(answer, 2)` puts the word two edits away. สำหรับ and น้ำ are refused too, and so is Lao's ທຳ (U+0EB3 as U+0ECD U+0EB2).

### For the owner to decide
These follow the rules as they're written, but could hurt a learner. The likeliest come first.
- **Turkish's right answer is wrong when only a capital I or İ differs.** With iyi and ışık listed, "iyi günler" for "İyi günler" and "ışık açık" for "Işık açık" are `:wrong`, though case is ignored. The misspelled "işık" for "Işık" is `:correct`.
- **Chinese and Japanese have the wrong word forgiven.** With 猫 and 犬 listed, "私は犬が好きです。" (dogs) for "私は猫が好きです。" (cats) is a typo, since the whole clause is one word.
- **A number with another value can be a punctuation slip.** "5 mg" for ".5 mg", "$5" for "-$5", "5" for "-.5", "5" for "–5" (an en dash) and "50" for "50%" all are. "cm³" for "cm²" is a typo, and "2 = 3" for "2 ≠ 3" is an accent slip.
- **The same number can be wrong.** "5€" for "5 €", "20°C" for "20 °C", "-5" for "−5" (a minus sign) and "10% - 20%" for "10%-20%" all are.
- **A join excuses another word that lacks its accent.** With décrire listed, "décrire" for "d'écrire" is wrong, but "decrire" is a typo. `check` calls both a different word.
- **Greek's two small sigmas are one letter when case is ignored.** "λόγοσ" for "λόγος" and "ςπίτι" for "σπίτι" are `:correct`, with no mark. Neither README.md nor NOTES.md says so.
- **With case significant, only the very first word may owe its capital to its place.** "Le chat dort. il mange." for "Le chat dort. Il mange." is `:wrong` if il is listed, though the same slip in "Le" is a typo.
- **Japanese's spacing voicing mark (U+309B) is a letter.** "か゛" for "が" is a different word, though the combining and halfwidth marks are accents.
