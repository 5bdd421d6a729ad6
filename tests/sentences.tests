// Pairs, missing and extra words, and whole sentences. Joins and compounds have their own files.

import forgiving { Tolerance, Written }
import ./helpers { lesson, marked }

test "each word has its own allowance, and another word is never excused" {
  expected = "Le chat mange le poisson."
  expect marked(expected, "le chat  mange le poisson.") == "correct [le chat mange le poisson]"
  expect marked(expected, "Le chat mange le poison.")
    == "wrong [Le chat mange le poisson/poison:different_word]"
  expect marked(expected, "Le caht mnage le poissno.")
    == "typo [Le chat/caht:typo mange/mnage:typo le poisson/poissno:typo]"
}

test "a typo outranks an accent slip, and that a punctuation slip" {
  expected = "L'élève boit l'eau."
  expect marked(expected, "l’eleve boit l eau")
    == "accent_slip [l élève/eleve:accent_slip boit l eau]"
  expect marked(expected, "L'élève boit l'eau !") == "punctuation_slip [L élève boit l eau]"
  expect marked(expected, "L'eleve biot l'eau.")
    == "typo [L élève/eleve:accent_slip boit/biot:typo l eau]"
}

test marked {
  "Il a mangé", "Il à mange"     => "wrong [Il a/à:different_word mangé/mange:different_word]"
  "Il a mangé", "Il mangé"       => "wrong [Il -a mangé]"
  "Il a mangé", "Il il a mangé"  => "wrong [Il +il a mangé]"
  "le chat noir", "le noir chat" => "wrong [le -chat noir +chat]"
  "le chat noir", "le chien"     => "wrong [le chat/chien:different_word -noir]"
  "le chat noir", "le nior"      => "wrong [le -chat noir/nior:typo]"
  "le chat", ""                  => "wrong [-le -chat]"
  "le chat", "?!"                => "wrong [-le -chat]"
  "...", "..."                   => "correct []"
  "...", ""                      => "wrong []"
  "...", "?"                     => "wrong []"
  "", "le"                       => "wrong [+le]"
  "", " "                        => "correct []"
  "l'eau", "lʼeau"               => "correct [l eau]"
}

test "a mark says where its words start" {
  fish = lesson().check_sentence("Le chat mange le poisson.", "Le chat mange le poison.")
  expect fish.marks[4] == :pair(
    Written { text: "poisson", start: 17 },
    Written { text: "poison", start: 17 },
    :different_word,
  )
  expect lesson().check_sentence("L'élève boit l'eau.", "l’eleve boit l eau").marks[1]
    == :pair(Written { text: "élève", start: 2 }, Written { text: "eleve", start: 4 }, :accent_slip)
  expect lesson().check_sentence("Il a mangé", "Il il a mangé").marks[1]
    == :extra(Written { text: "il", start: 3 })
  expect lesson().check_sentence("Il a mangé", "Il mangé").marks[1]
    == :missing(Written { text: "a", start: 3 })
}

test "with no edits allowed, accents and punctuation are still forgiven" {
  strict = Tolerance { max_edits: 0 }
  expect lesson().check_sentence("le chat", "le caht", strict).verdict == :wrong
  expect lesson().check_sentence("l'élève", "l'eleve", strict).verdict == :accent_slip
  expect lesson().check_sentence("le chat.", "le chat", strict).verdict == :punctuation_slip
}

test "a blank is never forgiven, whatever it's made of" {
  blank = each("", " \t\n", "\u{3000}\u{a0}", "\u{200b} \u{ad}")
  expect lesson().check_sentence(each("a", "le chat", "?", "\u{301}"), blank).verdict == :wrong
}

test "check still takes a sentence as one long word" {
  expect lesson().check("le poisson", "le poison") == :typo
}

test "a script without spaces is marked from one punctuation mark to the next" {
  expect marked("你好，我是学生。", "你好，我是学牲。") == "typo [你好 我是学生/我是学牲:typo]"
}

test "a typo in a word with a digit is a different word" {
  expect marked("né en 1984", "né en 1985") == "wrong [né en 1984/1985:different_word]"
  expect marked("3,5 litres", "35 litres") == "wrong [3,5/35:different_word litres]"
  expect marked("١٩٨٤", "١٩٨٥") == "wrong [١٩٨٤/١٩٨٥:different_word]"
  expect marked("le 2ème chat", "le 2eme chat") == "accent_slip [le 2ème/2eme:accent_slip chat]"
  expect marked("le chat", "le ch4t") == "typo [le chat/ch4t:typo]"
}

test "a hyphen before a number is its sign, unless it follows a word" {
  expect lesson().check_sentence("Il fait -5 degrés", "Il fait 5 degrés").marks[2]
    == :pair(Written { text: "-5", start: 8 }, Written { text: "5", start: 8 }, :different_word)
  expect marked("Il fait -5 degrés", "Il fait 5 degrés")
    == "wrong [Il fait -5/5:different_word degrés]"
  expect marked("5", "-5") == "wrong [5/-5:different_word]"
  expect marked("-1984", "1984") == "wrong [-1984/1984:different_word]"
  expect marked("(-5)", "-5") == "punctuation_slip [-5]"
  expect marked("chat-5", "chat 5") == "punctuation_slip [chat 5]"
  expect marked("50%", "50") == "punctuation_slip [50]"
}

fn with_capitals(expected: Str, answer: Str) -> Text { marked(expected, answer, :significant) }

test with_capitals {
  "Es ist gut", "es ist gut"       => "typo [Es/es:typo ist gut]"
  "Essen ist gut", "essen ist gut" => "wrong [Essen/essen:different_word ist gut]"
  "Das Haus", "das haus"           => "typo [Das/das:typo Haus/haus:typo]"
  "Das Haus", "Das maus"           => "wrong [Das Haus/maus:different_word]"
  "Haus", "haus"                   => "typo [Haus/haus:typo]"
  "„Es ist“", "es ist"             => "typo [Es/es:typo ist]"
  "Es ist", "gut es ist"           => "wrong [+gut Es/es:typo ist]"
  "Gut. Es ist", "Gut. es ist"     => "wrong [Gut Es/es:different_word ist]"
  "es ist", "Es ist"               => "wrong [es/Es:different_word ist]"
  "ES ist", "es ist"               => "wrong [ES/es:different_word ist]"
  "A4 ist gut", "a4 ist gut"       => "wrong [A4/a4:different_word ist gut]"
  "Ça", "ca"                       => "wrong [Ça/ca:different_word]"
  "İş", "iş"                       => "wrong [İş/iş:different_word]"
}

test "the first word's small letter is a typo however it's written, unless no edits are allowed" {
  (expected, answer) = each(
    ("Es ist gut", "es ist gut"),
    ("À", "a\u{300}"),
    ("Œuf", "œuf"),
    ("Я", "я"),
    ("\u{feff}Es", "e\u{ad}s"),
  )

  german = lesson(:significant)
  expect german.check_sentence(expected, answer).verdict == :typo
  expect german.check_sentence(expected, answer, Tolerance { one_edit_from: 9 }).verdict == :typo
  expect german.check_sentence(expected, answer, Tolerance { max_edits: 0 }).verdict == :wrong
}
