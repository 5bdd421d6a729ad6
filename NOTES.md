# Notes

## Open questions
- **Is a missing accent a slip when it makes another word?** We say no: "ou" for "où" is a different word if the vocabulary has "ou".
- **What is an answer that is neither a word nor close to the expected one?** The spec has four verdicts, so it is a different word too.
- **What is the allowed edit distance?** By default, none for words of 1 or 2 letters, one edit for 3 to 7, and two from 8. The caller can change that.
- **Does a wrong accent use up an edit?** We say no, so that a learner whose keyboard has no accents can still make a typo.
- **Are ß and œ accented letters?** We read them as ss and oe with an accent, so "coeur" for "cœur" is an accent slip, and each counts as two letters. æ is one letter of its own, as in Danish. So "Strabe" for "Straße" is two edits and a different word, and with case significant so is "œuf" for "Œuf". If each were one letter, those would be typos, but "Strasse" would be two edits.
- **May a swapped letter be edited again?** We say no, so "attenotn" for "attention" is three edits, though dropping the i and swapping t and o would be two.
- **Which other marks are accents?** Only those listed under Other rules. The diacritics of other scripts, such as N'Ko and Burmese tone marks, are letters, so leaving one off uses up an edit. The alternative is every mark that Unicode calls a diacritic, apart from vowel signs and viramas.
- **Are fullwidth, halfwidth and ligature forms the usual letters?** We say no, so "ｃａｔ" for "cat" is a different word. The alternative is Unicode's compatibility form, which would also make "x²" the same as "x2".
- **Is a blank correct if the expected word is blank too?** We say yes, by rule 4. Any other blank is a different word.

## Rules that must always hold
1. Every vocabulary word within the allowed edit distance is found, and no other.
2. An answer that spells another real word is never excused, as a typo or as an accent slip, whatever capitals it's typed with.
3. An accented letter counts as one letter, however many bytes or code points it takes.
4. The right answer is always marked correct, and nothing else is.
5. A slip within the allowed distance is forgiven, unless it is closer to another word or the rule on capitals makes it one.
6. A blank answer is never forgiven.

## Other rules
- Whitespace at either end and invisible characters, such as a soft hyphen, are ignored. Any other run of whitespace is one space, which counts as a letter, as punctuation does.
- A curly apostrophe is the same as a straight one.
- The strokes of ø, ł, đ, ħ and ŧ are accents, and so are Hebrew and Arabic points, Japanese voicing marks, nuktas, and Thai and Lao tone marks. A mark that begins a text is a letter, and one after a space is an accent on that space.
- Each vowel sign or virama of an Indic script or Thai is one letter, even if it's typed in parts, and so is each jamo of a Korean syllable. A Tibetan stack or long vowel has a letter for each part.
- Turkish ı and İ are i and I with an accent. Case pairs I with i, so "İyi" for "iyi" is an accent slip.
- When case is significant, a wrong capital is one edit, or two for œ and ß.
- The rule on capitals: when case is significant, a slip is a different word if, read with case ignored, it spells a vocabulary word and not the expected one, or has a vocabulary word's letters and not the expected one's. So "maus" for "Haus" is a different word if the vocabulary has "Maus", while "haus" is a typo.
- Blank and repeated vocabulary words are left out, and `near` returns the first way that a word was written.
