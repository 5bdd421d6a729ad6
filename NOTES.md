# Notes

## Rules that must always hold
1. Every vocabulary word within the allowed edit distance is found, and no other.
2. An answer that spells another real word is never excused, as a typo or as an accent slip, whatever capitals it's typed with. In a sentence this holds of each word, even one that has the letters of two expected words. A join never excuses a word that is refused alone, and a listed compound is forgiven nothing but capitals and punctuation. A first word that only lacks the capital of its place isn't another word.
3. An accented letter counts as one letter, however many bytes or code points it takes.
4. The right word or sentence is always marked correct, and nothing else is.
5. A slip within the allowed distance is forgiven, unless it is closer to another word or rule 2 refuses it. In a sentence, a typo in a word that has a digit isn't forgiven either.
6. A blank answer is never forgiven.
7. Every word of both sentences is in exactly one mark, in order.
8. A sentence is forgiven only if each of its words is right or forgiven in its place, alone or in a join. So a missing or an extra word is never excused.
9. A joined word has exactly the letters of its two expected words.
10. In Korean, one slipped key is one edit.

## Other rules for letters
- ß and œ are ss and oe with an accent, so each is two letters: "coeur" for "cœur" is an accent slip, and "Strabe" for "Straße" is two edits. æ is one letter of its own.
- When case is significant, a wrong capital is one edit, or two for œ and ß.
- Fullwidth, halfwidth and ligature forms aren't the usual letters, so "ｃａｔ" for "cat" is a different word.
- Whitespace at either end and invisible characters, such as a soft hyphen, are ignored. Any other run of whitespace is one space, which counts as a letter.
- The apostrophes ', ‘, ’ and ʼ (U+02BC) are all the same.
- The strokes of ø, ł, đ, ħ and ŧ are accents. So are Hebrew, Arabic and Syriac points, Cyrillic's own combining marks, Japanese's combining and halfwidth voicing marks, nuktas, and Thai and Lao tone marks. Other scripts' own marks, such as N'Ko and Burmese tone marks, are letters.
- A mark that begins a text is a letter, and one after a space is an accent on that space.
- Each vowel sign or virama of an Indic script or Thai is one letter. A Tibetan stack or long vowel has a letter for each part.
- A sign's parts are paired from the left, so เ three times is แ and then เ. Invisible characters may come between the parts that README.md gives, but no accent may, apart from one tone mark in Thai's or Lao's am.
- Each way to write a Korean jamo outside a whole syllable is its own accent. So "ㅗㅏ" for "ㅘ" is an accent slip, and so is a syllable's jamo (U+1100 to U+11C2) that stands alone for a loose one. Old and halfwidth jamo are letters of their own.

## Other rules for sentences
- Each apostrophe divides words and can link a compound, even ʼ, which Unicode calls a letter. Symbols such as +, € and emoji aren't punctuation, so they're words or parts of words.
- A compound is listed only if its accents are the vocabulary's, so "peut-etre" isn't "peut-être".
- A digit is a decimal digit of any script, so ² and ½ aren't digits.
- Invisible characters that touch a word are part of it as it's written, and count for where it starts. They don't part a punctuation mark from its two digits, or a hyphen from the word before it or the digit after it.
- No dash but the hyphen - (U+002D) links a compound or is a number's sign, so "5" for "–5" is a punctuation slip. A minus sign (−) is a symbol, so "-5" for "−5" is wrong.
- A hyphen after punctuation doesn't come right after a word, so "10%-20%" is "10" and "-20".
- The rule on digits comes after the rule on the first word, so with case significant "a4" for an opening "A4" is a different word.
- A small first letter has to keep the capital's accent. So an opening "Ça" typed as "ca", or "İyi" as "iyi", gets the verdict that it gets alone.
- A join is cut into its two parts by letters. If that falls inside ß or œ, the accent goes with the second part.
