# Reviews

## 2027-01-08, at f58ceff
Tried through a built caller that isn't committed:
- 20,000 each of `check`, `near` and `check_sentence` against a model written apart in Python, with both settings of case, many tolerances, ties, joins, signs, invisible characters and several scripts. None differed.
- 12,000 slips of known words, in lists of 500,000 Latin, Korean, Hindi and Chinese words. `near` missed none, and answers of 100,000 words took about a second at most.
- A word of ten million letters, a million accents on one letter, and a million invisible characters. Nothing panicked, and the slowest took 2 s.
- The demo, and by hand the limits that README.md and NOTES.md name.

Below, case is ignored and the tolerance is the default, unless it says otherwise.

### Bugs
1. **In a sentence, another real word is excused as a typo if it has an apostrophe.**
   - Input: the vocabulary is I, go, could, would, couldn't, wouldn't. Call `check_sentence("I couldn't go.", "I wouldn't go.")`.
   - Right: `:wrong`. SPEC.md says that an answer that spells another real word is never excused as a typo, and `check("couldn't", "wouldn't")` is `:different_word`.
   - Got: `:typo`, with "wouldn" as a typo for "couldn". So it is when the one word is the whole answer, and for "hadn't" for "hasn't", "hasn't" for "wasn't", and "quoiqu'il" for "quoi qu'il" (a join), with each of those listed.
   - This keeps to the letter of the limit "Only single words are judged". But that limit's example is a harmless hyphen, and here ordinary English with a whole word list has the wrong verb forgiven.
2. **Thai's vowel sign am is two letters when it's typed in parts.**
   - Input: the vocabulary is ทำงาน, whose ำ is U+0E33. The answer is ทํางาน, which looks the same, and has that sign's two parts, U+0E4D U+0E32.
   - Right: `check` says `:correct`, as it does for Bengali's o in parts, and `near(answer, 1)` finds the word. NOTES.md says that each vowel sign of Thai "is one letter, even if it's typed in parts".
   - Got: `:different_word`, and `near(answer, 1)` is empty. `near(answer, 2)` puts the word two edits away. สำหรับ and น้ำ are refused too, and so is Lao's ທຳ (U+0EB3 as U+0ECD U+0EB2).

### For the owner to decide
These follow the rules as they're written, but could hurt a learner. The likeliest come first.
- **Turkish's right answer is wrong when only a capital I or İ differs.** With iyi and ışık listed, "iyi günler" for "İyi günler" and "ışık açık" for "Işık açık" are `:wrong`, though case is ignored. The misspelled "işık" for "Işık" is `:correct`.
- **Chinese and Japanese have the wrong word forgiven.** With 猫 and 犬 listed, "私は犬が好きです。" (dogs) for "私は猫が好きです。" (cats) is a typo, since the whole clause is one word.
- **A number with another value can be a punctuation slip.** "5 mg" for ".5 mg", "$5" for "-$5", "5" for "-.5", "5" for "–5" (an en dash) and "50" for "50%" all are. "cm³" for "cm²" is a typo, and "2 = 3" for "2 ≠ 3" is an accent slip.
- **The same number can be wrong.** "5€" for "5 €", "20°C" for "20 °C", "-5" for "−5" (a minus sign) and "10% - 20%" for "10%-20%" all are.
- **A join excuses another word that lacks its accent.** With décrire listed, "décrire" for "d'écrire" is wrong, but "decrire" is a typo. `check` calls both a different word.
- **Greek's two small sigmas are one letter when case is ignored.** "λόγοσ" for "λόγος" and "ςπίτι" for "σπίτι" are `:correct`, with no mark. Neither README.md nor NOTES.md says so.
- **With case significant, only the very first word may owe its capital to its place.** "Le chat dort. il mange." for "Le chat dort. Il mange." is `:wrong` if il is listed, though the same slip in "Le" is a typo.
- **Japanese's spacing voicing mark (U+309B) is a letter.** "か゛" for "が" is a different word, though the combining and halfwidth marks are accents.

## 2027-01-08, a second review, at 39bb447
This looked where the first didn't. Its findings still stand, and aren't repeated. Tried through programs that add the package with `stet add`, none of them committed:
- A caller's `stet test`, `run`, `build`, `prove deps` and `release`, with README.md's two examples. Only the release failed (bug 1).
- A vocabulary of 300,000 words, shared by several threads, built by several at once, and built on one core. The results were the same.
- Real text, from programs' translated messages. 620,000 answers in 143 locales had other capitals, normal forms, spaces or apostrophes. 190,000 in 19 languages had a known join, added punctuation, or a missing, doubled or replaced word, and each of those got the right verdict.
- Slips as a keyboard makes them, in Korean and a few other scripts.
- Lists of up to two million words that begin alike, end alike, repeat or share letter codes, and answers of a million mixed accents or punctuation marks. Nothing panicked, and only lists with a long common start were slow, as README.md warns.

Below, case is ignored and the tolerance is the default.

### Bugs
1. **A program that calls `check_sentence` can't be released.**
   - Input: run `stet new app tool`, and in it `stet add DIR lessons/forgiving`, as README.md says. Remove the starter's rules and tests, make this src/main.stet, and run `stet release`.
     ```stet
     import lessons/forgiving { Vocabulary }

     fn main() {
       french = Vocabulary.new(["le", "chat"])
       Console.print(french.check_sentence("Le chat.", "Le caht.").verdict.name)
     }
     ```
   - Right: it's released. SPEC.md asks for a package that other programs import, and the same program is released if it calls `check`, `has` or `near` instead.
   - Got, with Stet 55, after two minutes: `release: FAILED: 2 claims aren't proved`, at lines 44 and 46 of the package's proofs/forgiving.stet. It "couldn't prove `text.size <= 1 << 48`", and 94 more claims are held up. `--fresh` fails too, and so does demo/main.stet when it's copied into such a program.
   - The package's own `stet release` passes, and so do a caller's `stet build` and `stet prove deps`. So neither the gate nor a caller sees this before it's time to ship.
2. **In Korean, one dropped or swapped jamo usually counts as two edits or more.**
   - Input: the vocabulary is 먹어, 사람, 학교. The answers are what a keyboard gives for one slip: 머거 for 먹어 (ㅁㅓㄱㅇㅓ without its ㅇ), 학ㄱ for 학교 (without its ㅛ), and 살마 for 사람 (ㅅㅏㄹㅏㅁ with the last two swapped).
   - Right: each is a `:typo`, as 하교 for 학교 is, and `near(answer, 1)` finds the word. NOTES.md says that each jamo is one letter, and rules 1 and 5 then apply. Nothing says that a consonant is another letter when it starts a syllable, ends one or stands alone.
   - Got: `:different_word` for all three, and `near(answer, 1)` is empty. `near("살마", 2)` is empty too. Of 3,922 such slips in real words of 3 to 7 jamo, none of which spells a listed word, 3,609 were refused and not found. That includes every swap.
3. **In Malayalam and Persian, another real word is `:correct` if a joiner is what tells the two apart.**
   - Input: the vocabulary is അവൻ ("he"), അവന് ("to him"), and "he" again in its older encoding, `"അവന്\u{200d}"`, which is drawn as അവൻ is. The answer is that third text. The real Malayalam that I tried had 4,523 letters in that encoding, and one in the newer.
   - Right: it's a `:different_word` for അവന്, since SPEC.md never excuses another real word, and it's `:correct` for അവൻ.
   - Got: the opposite. It's `:correct` for "to him", and a `:different_word` for "he". Persian's نامهای ("names of") is also `:correct` for `"نامه\u{200c}ای"` ("a letter"), with both listed.
   - NOTES.md does say that invisible characters are ignored, but these change the letters that the learner sees.
4. **More vowel signs are two letters when they're typed in parts.** This widens the first review's bug 2, to signs that Unicode doesn't take apart in any normal form.
   - Input: with แมว listed, เเมว, which has U+0E40 twice for U+0E41. With को listed, काे, which has U+093E U+0947 for U+094B. The real Hindi, Nepali and Gujarati that I tried had six spellings of this kind.
   - Right: `:correct`. NOTES.md says that each vowel sign of an Indic script or Thai "is one letter, even if it's typed in parts".
   - Got: `:different_word` for both.

### For the owner to decide
These follow the rules as they're written, but could hurt a learner. The likeliest come first.
- **`check` forgives the wrong word if a full stop follows it.** With parle and parles listed, "parle" for "parles" is a different word, but "parle." and "parle!" are typos. `check_sentence` calls "parle." wrong, but forgives "Tu parle😊" for "Tu parles".
- **`check` forgives the wrong word in a phrase, and the wrong number.** With each word listed, "die Hund" for "der Hund" and "le poison" for "le poisson" are typos. So are "1985" for "1984", and "1000" for "100". Only `check_sentence` refuses them.
- **The usual spelling is a different word if the lesson shows stress or vowel marks.** With the plain words listed, "молоко" for "молоко́", "amo" for "amō" and "كتاب" for "كِتَاب" all are. The first is an accent slip if it isn't listed.
- **A slip on an apostrophe fails a sentence.** "I don´t know" and "I don\`t know" for "I don't know" are `:wrong`, and so is "I did'nt go" for "I didn't go". `check` calls "don´t" and "did'nt" typos. "o'zbek tili" for Uzbek's "oʻzbek tili", and "Hawai'i" for "Hawaiʻi", are `:wrong` too.
- **An Armenian question is wrong without its question mark,** which is written inside a word. With ով listed, "Ով է։" for "Ո՞վ է։" is `:wrong`, and the marks say that "վ" is missing.
- **A word in capitals can be wrong, though case is ignored.** "MASSE" for "Maße" is a different word if Masse is listed, "STRASSE" for "Straße" is an accent slip, and Armenian's "ԲԱՐԵՎ" for "բարև" is a different word.
- **Another sum can be a punctuation slip.** "3 / 4" for "3 * 4", "5 / 3" for "5 - 3" and "x = y" for "x = -y" all are.
- **README.md's 2 µs for `near` on Chinese doesn't hold for words of two characters.** With 80,000 made-up words, two thirds of them that short, `near` on one returned 55,000 words and took 6 ms.
- **One missed space makes a long text slow.** A right answer of 10,000 French words took 3 ms, and 3.4 s with one join. For 30,000 words it was 11 ms and 37 s. README.md names this cost.
