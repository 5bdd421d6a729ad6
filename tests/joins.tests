// Two expected words that are typed as one.

import forgiving { Case, Tolerance, Vocabulary, Written }
import ./helpers { lesson, marked, shown }

test marked {
  "Il mange.", "ilmange"                    => "typo [Il&mange/ilmange]"
  "L'élève boit l'eau.", "leleve boit leau" => "typo [L&élève/leleve boit l&eau/leau]"
  "peut-être", "peutêtre"                   => "typo [peut&être/peutêtre]"
  "le chat noir", "lechat nior"             => "typo [le&chat/lechat noir/nior:typo]"
  "le chat noir", "lechat"                  => "wrong [le&chat/lechat -noir]"
  "le chat noir", "lechatnoir"              => "wrong [le/lechatnoir:different_word -chat -noir]"
  "le chat noir", "lecaht noir"             => "wrong [le/lecaht:different_word -chat noir]"
  "le chat noir", "chatle noir"             => "wrong [le/chatle:different_word -chat noir]"
  "le chat noir", "le ch at noir"           => "wrong [le chat/ch:different_word +at noir]"
  "chat, l'eau", "chatl leau"               => "typo [chat/chatl:typo l&eau/leau]"
  "le chat, le chat", "lechat"              => "wrong [le&chat/lechat -le -chat]"
  "le chat", "lechat lechat"                => "wrong [le&chat/lechat +lechat]"
  "10 km", "10km"                           => "wrong [10/10km:different_word -km]"
  "le 2e", "le2e"                           => "wrong [le/le2e:different_word -2e]"
  "y a", "ya"                               => "typo [y&a/ya]"
  "Chat ! « Noir »", "châtnoir"             => "typo [Chat&Noir/châtnoir]"
  "l'œuf", "loe\u{ad}uf"                    => "typo [l&œuf/loe\u{ad}uf]"
  "你好，世界", "你好世界"                  => "typo [你好&世界/你好世界]"
}

test "a join says where its three words start" {
  expect lesson().check_sentence("Il mange.", "ilmange").marks == [
    :join(
      Written { text: "Il", start: 0 },
      Written { text: "mange", start: 3 },
      Written { text: "ilmange", start: 0 },
    ),
  ]
  expect lesson().check_sentence("L'élève boit l'eau.", "leleve boit leau").marks[2] == :join(
    Written { text: "l", start: 15 },
    Written { text: "eau", start: 17 },
    Written { text: "leau", start: 12 },
  )
}

test "a join needs an edit to be allowed, but no length" {
  expect shown(lesson().check_sentence("Il mange.", "ilmange", Tolerance { max_edits: 0 }))
    == "wrong [Il/ilmange:different_word -mange]"
  strict = Tolerance { one_edit_from: 99, max_edits: 1 }
  expect lesson().check_sentence("Il mange.", "ilmange", strict).verdict == :typo
}

test "with case significant, a join needs every capital right" {
  vocabulary = lesson(:significant)
  expect vocabulary.check_sentence("Il mange", "Ilmange").verdict == :typo
  expect vocabulary.check_sentence("Il mange", each("ilmange", "IlMange")).verdict == :wrong
}

test "another real word never joins, whatever its capitals" {
  vocabulary = Vocabulary.new([each("quelle", "Quelle", "QUELLE"), "légal"], each(Case.all))
  (expected, answer) = each(("qu'elle", "quelle"), ("Qu'elle", "Quelle"), ("l'égal", "légal"))
  marking = vocabulary.check_sentence(expected, answer)
  expect marking.verdict == :wrong and not marking.marks.any(mark => mark is :join(_, _, _))
}

test "a join hides no listed word, whole or in either part" {
  (expected, answer) = each(
    ("il a", "ilà"),
    ("il mange", "ilmangé"),
    ("il mangé", "ilmange"),
    ("d'écrire", "decrire"),
    ("l'égal", "legal"),
    ("week-end", "weekend"),
  )

  marking = lesson().check_sentence(expected, answer)
  expect marking.verdict == :wrong and not marking.marks.any(mark => mark is :join(_, _, _))
}

test "a part joins if it's right, or its accents make no listed word" {
  expect marked("il a", "ila") == "typo [il&a/ila]"
  expect marked("il mangé", "ilmangé") == "typo [il&mangé/ilmangé]"
  expect marked("il mange", "ilmànge") == "typo [il&mange/ilmànge]"
  expect marked("l'élève", "leleve") == "typo [l&élève/leleve]"
}

test "a part that's another word doesn't join, however it's written or listed" {
  vocabulary = Vocabulary.new(["À", "cœur"], each(Case.all))
  (expected, answer) = each(
    ("il a", "ila\u{300}"),
    ("a ssa", "àßa"),
    ("a la", "a\u{ad}\u{300}la"),
    ("le coeur", "lecœur"),
  )

  expect not vocabulary.check_sentence(expected, answer).marks.any(mark => mark is :join(_, _, _))
}

test "a cut inside ß leaves the accent with the second part" {
  vocabulary = Vocabulary.new(["das", "daß", "sind"])
  expect shown(vocabulary.check_sentence("das sind", "daßind")) == "typo [das&sind/daßind]"
}
