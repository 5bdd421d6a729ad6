import forgiving { Case, Mark, Marking, SentenceVerdict, Tolerance, Vocabulary, Written }

fn french() -> Vocabulary {
  words = "le la l il a à en et chat noir eau boit mange mangé poisson poison élève né est litres"
  Vocabulary.new(words.words().list())
}

// A correct pair is its typed word. The others are -missing, +extra, expected/typed:verdict and
// first&second/typed.
fn shown(marking: Marking) -> Text {
  marks = marking.marks.map(mark => match mark {
    :pair(_, typed, :correct) => "{typed.text}"
    :pair(wanted, typed, verdict) => "{wanted.text}/{typed.text}:{verdict.name}"
    :join(first, second, typed) => "{first.text}&{second.text}/{typed.text}"
    :missing(wanted) => "-{wanted.text}"
    :extra(typed) => "+{typed.text}"
  })

  "{marking.verdict.name} [{marks.join(" ")}]"
}

fn in_french(expected: Str, answer: Str) -> Text {
  shown(french().check_sentence(expected, answer))
}

test "each word has its own allowance, and another word is never excused" {
  expected = "Le chat mange le poisson."
  expect in_french(expected, "le chat  mange le poisson.") == "correct [le chat mange le poisson]"
  expect in_french(expected, "Le chat mange le poison.")
    == "wrong [Le chat mange le poisson/poison:different_word]"
  expect in_french(expected, "Le caht mnage le poissno.")
    == "typo [Le chat/caht:typo mange/mnage:typo le poisson/poissno:typo]"
}

test "a typo outranks an accent slip, and that a punctuation slip" {
  expected = "L'élève boit l'eau."
  expect in_french(expected, "l’eleve boit l eau")
    == "accent_slip [l élève/eleve:accent_slip boit l eau]"
  expect in_french(expected, "L'élève boit l'eau !") == "punctuation_slip [L élève boit l eau]"
  expect in_french(expected, "L'eleve biot l'eau.")
    == "typo [L élève/eleve:accent_slip boit/biot:typo l eau]"
}

test in_french {
  "Il a mangé", "Il à mange"     => "wrong [Il a/à:different_word mangé/mange:different_word]"
  "Il a mangé", "Il mangé"       => "wrong [Il -a mangé]"
  "Il a mangé", "Il il a mangé"  => "wrong [Il +il a mangé]"
  "le chat noir", "le noir chat" => "wrong [le -chat noir +chat]"
  "le chat noir", "le chien"     => "wrong [le chat/chien:different_word -noir]"
  "le chat noir", "le nior"      => "wrong [le -chat noir/nior:typo]"
  "le chat", ""                  => "wrong [-le -chat]"
  "le chat", "?!"                => "wrong [-le -chat]"
  "...", "..."                   => "correct []"
  "...", ""                      => "wrong []"
  "...", "?"                     => "wrong []"
  "", "le"                       => "wrong [+le]"
  "", " "                        => "correct []"
  "l'eau", "lʼeau"               => "correct [l eau]"
}

test "a mark says where its words start" {
  fish = french().check_sentence("Le chat mange le poisson.", "Le chat mange le poison.")
  expect fish.marks[4] == :pair(
    Written { text: "poisson", start: 17 },
    Written { text: "poison", start: 17 },
    :different_word,
  )
  expect french().check_sentence("L'élève boit l'eau.", "l’eleve boit l eau").marks[1]
    == :pair(Written { text: "élève", start: 2 }, Written { text: "eleve", start: 4 }, :accent_slip)
  expect french().check_sentence("Il a mangé", "Il il a mangé").marks[1]
    == :extra(Written { text: "il", start: 3 })
  expect french().check_sentence("Il a mangé", "Il mangé").marks[1]
    == :missing(Written { text: "a", start: 3 })
}

test "with no edits allowed, accents and punctuation are still forgiven" {
  strict = Tolerance { max_edits: 0 }
  expect french().check_sentence("le chat", "le caht", strict).verdict == :wrong
  expect french().check_sentence("l'élève", "l'eleve", strict).verdict == :accent_slip
  expect french().check_sentence("le chat.", "le chat", strict).verdict == :punctuation_slip
}

test "a blank is never forgiven, whatever it's made of" {
  blank = each("", " \t\n", "\u{3000}\u{a0}", "\u{200b} \u{ad}")
  expect french().check_sentence(each("a", "le chat", "?", "\u{301}"), blank).verdict == :wrong
}

test "check still takes a sentence as one long word" {
  expect french().check("le poisson", "le poison") == :typo
}

test "a listed compound is forgiven its punctuation" {
  vocabulary = Vocabulary.new(["peut", "être", "peut-être"])
  expect vocabulary.check_sentence("peut être", "peut-être").verdict == :punctuation_slip
}

test "a script without spaces is marked from one punctuation mark to the next" {
  expect in_french("你好，我是学生。", "你好，我是学牲。") == "typo [你好 我是学生/我是学牲:typo]"
}

test "a typo in a word with a digit is a different word" {
  expect in_french("né en 1984", "né en 1985") == "wrong [né en 1984/1985:different_word]"
  expect in_french("3,5 litres", "35 litres") == "wrong [3,5/35:different_word litres]"
  expect in_french("١٩٨٤", "١٩٨٥") == "wrong [١٩٨٤/١٩٨٥:different_word]"
  expect in_french("le 2ème chat", "le 2eme chat") == "accent_slip [le 2ème/2eme:accent_slip chat]"
  expect in_french("le chat", "le ch4t") == "typo [le chat/ch4t:typo]"
}

test "a hyphen before a number is its sign, unless it follows a word" {
  expect french().check_sentence("Il fait -5 degrés", "Il fait 5 degrés").marks[2]
    == :pair(Written { text: "-5", start: 8 }, Written { text: "5", start: 8 }, :different_word)
  expect in_french("Il fait -5 degrés", "Il fait 5 degrés")
    == "wrong [Il fait -5/5:different_word degrés]"
  expect in_french("5", "-5") == "wrong [5/-5:different_word]"
  expect in_french("-1984", "1984") == "wrong [-1984/1984:different_word]"
  expect in_french("(-5)", "-5") == "punctuation_slip [-5]"
  expect in_french("chat-5", "chat 5") == "punctuation_slip [chat 5]"
  expect in_french("50%", "50") == "punctuation_slip [50]"
}

fn german() -> Vocabulary {
  Vocabulary.new("es ist das gut Haus Maus Essen essen".words().list(), :significant)
}

fn in_german(expected: Str, answer: Str) -> Text {
  shown(german().check_sentence(expected, answer))
}

test in_german {
  "Es ist gut", "es ist gut"       => "typo [Es/es:typo ist gut]"
  "Essen ist gut", "essen ist gut" => "wrong [Essen/essen:different_word ist gut]"
  "Das Haus", "das haus"           => "typo [Das/das:typo Haus/haus:typo]"
  "Das Haus", "Das maus"           => "wrong [Das Haus/maus:different_word]"
  "Haus", "haus"                   => "typo [Haus/haus:typo]"
  "„Es ist“", "es ist"             => "typo [Es/es:typo ist]"
  "Es ist", "gut es ist"           => "wrong [+gut Es/es:typo ist]"
  "Gut. Es ist", "Gut. es ist"     => "wrong [Gut Es/es:different_word ist]"
  "es ist", "Es ist"               => "wrong [es/Es:different_word ist]"
  "ES ist", "es ist"               => "wrong [ES/es:different_word ist]"
  "A4 ist gut", "a4 ist gut"       => "wrong [A4/a4:different_word ist gut]"
  "Ça", "ca"                       => "wrong [Ça/ca:different_word]"
  "İş", "iş"                       => "wrong [İş/iş:different_word]"
}

test "the first word's small letter is a typo however it's written, unless no edits are allowed" {
  (expected, answer) = each(
    ("Es ist gut", "es ist gut"),
    ("À", "a\u{300}"),
    ("Œuf", "œuf"),
    ("Я", "я"),
    ("\u{feff}Es", "e\u{ad}s"),
  )

  expect german().check_sentence(expected, answer).verdict == :typo
  expect german().check_sentence(expected, answer, Tolerance { one_edit_from: 9 }).verdict == :typo
  expect german().check_sentence(expected, answer, Tolerance { max_edits: 0 }).verdict == :wrong
}

fn short_list(case: Case = :ignored) -> Vocabulary {
  words = "le l il chat noir eau boit mange élève peut être fait degrés km"
  Vocabulary.new(words.words().list(), case)
}

fn run_together(expected: Str, answer: Str) -> Text {
  shown(short_list().check_sentence(expected, answer))
}

test run_together {
  "Il mange.", "ilmange"                    => "typo [Il&mange/ilmange]"
  "L'élève boit l'eau.", "leleve boit leau" => "typo [L&élève/leleve boit l&eau/leau]"
  "peut-être", "peutêtre"                   => "typo [peut&être/peutêtre]"
  "le chat noir", "lechat nior"             => "typo [le&chat/lechat noir/nior:typo]"
  "le chat noir", "lechat"                  => "wrong [le&chat/lechat -noir]"
  "le chat noir", "lechatnoir"              => "wrong [le/lechatnoir:different_word -chat -noir]"
  "le chat noir", "lecaht noir"             => "wrong [le/lecaht:different_word -chat noir]"
  "le chat noir", "chatle noir"             => "wrong [le/chatle:different_word -chat noir]"
  "le chat noir", "le ch at noir"           => "wrong [le chat/ch:different_word +at noir]"
  "chat, l'eau", "chatl leau"               => "typo [chat/chatl:typo l&eau/leau]"
  "le chat, le chat", "lechat"              => "wrong [le&chat/lechat -le -chat]"
  "le chat", "lechat lechat"                => "wrong [le&chat/lechat +lechat]"
  "10 km", "10km"                           => "wrong [10/10km:different_word -km]"
  "le 2e", "le2e"                           => "wrong [le/le2e:different_word -2e]"
  "y a", "ya"                               => "typo [y&a/ya]"
  "Chat ! « Noir »", "châtnoir"             => "typo [Chat&Noir/châtnoir]"
  "l'œuf", "loe\u{ad}uf"                    => "typo [l&œuf/loe\u{ad}uf]"
  "你好，世界", "你好世界"                  => "typo [你好&世界/你好世界]"
}

test "a join says where its three words start" {
  expect short_list().check_sentence("Il mange.", "ilmange").marks == [
    :join(
      Written { text: "Il", start: 0 },
      Written { text: "mange", start: 3 },
      Written { text: "ilmange", start: 0 },
    ),
  ]
  expect short_list().check_sentence("L'élève boit l'eau.", "leleve boit leau").marks[2] == :join(
    Written { text: "l", start: 15 },
    Written { text: "eau", start: 17 },
    Written { text: "leau", start: 12 },
  )
}

test "a join needs an edit to be allowed, but no length" {
  expect shown(short_list().check_sentence("Il mange.", "ilmange", Tolerance { max_edits: 0 }))
    == "wrong [Il/ilmange:different_word -mange]"
  strict = Tolerance { one_edit_from: 99, max_edits: 1 }
  expect short_list().check_sentence("Il mange.", "ilmange", strict).verdict == :typo
}

test "with case significant, a join needs every capital right" {
  vocabulary = short_list(:significant)
  expect vocabulary.check_sentence("Il mange", "Ilmange").verdict == :typo
  expect vocabulary.check_sentence("Il mange", each("ilmange", "IlMange")).verdict == :wrong
}

test "another real word never joins, whatever its capitals" {
  vocabulary = Vocabulary.new([each("quelle", "Quelle", "QUELLE"), "légal"], each(Case.all))
  (expected, answer) = each(("qu'elle", "quelle"), ("Qu'elle", "Quelle"), ("l'égal", "légal"))
  marking = vocabulary.check_sentence(expected, answer)
  expect marking.verdict == :wrong and not marking.marks.any(mark => mark is :join(_, _, _))
}

fn with_joins(expected: Str, answer: Str) -> Text {
  words = "il a à mange mangé écrire décrire égal légal élève weekend"
  marking = Vocabulary.new(words.words().list()).check_sentence(expected, answer)
  "{marking.verdict.name}, {marking.marks.count(mark => mark is :join(_, _, _))} joined"
}

test with_joins {
  "il a", "ilà"         => "wrong, 0 joined"
  "il mange", "ilmangé" => "wrong, 0 joined"
  "il mangé", "ilmange" => "wrong, 0 joined"
  "d'écrire", "decrire" => "wrong, 0 joined"
  "l'égal", "legal"     => "wrong, 0 joined"
  "week-end", "weekend" => "wrong, 0 joined"
  "il a", "ila"         => "typo, 1 joined"
  "il mangé", "ilmangé" => "typo, 1 joined"
  "il mange", "ilmànge" => "typo, 1 joined"
  "l'élève", "leleve"   => "typo, 1 joined"
}

fn english(case: Case = :ignored) -> Vocabulary {
  Vocabulary.new("I go could would couldn't wouldn't".words().list(), case)
}

test "another word isn't excused because it has an apostrophe" {
  marking = english().check_sentence("I couldn't go.", "I wouldn't go.")
  expect shown(marking) == "wrong [I couldn/wouldn:different_word t go]"
  expect marking.marks[1] == :pair(
    Written { text: "couldn", start: 2 },
    Written { text: "wouldn", start: 2 },
    :different_word,
  )
  expect english(each(Case.all)).check_sentence("I couldn't go.", "I Wouldn’t go.").verdict
    == :wrong
}

test "a slip in a word with an apostrophe is still a typo" {
  answer = each("I cuoldn't go.", "I couldnt go.")
  expect english().check_sentence("I couldn't go.", answer).verdict == :typo
  expect english(:significant).check_sentence("I couldn't go.", "I Couldn't go.").verdict == :typo
}

fn with_compounds(expected: Str, answer: Str) -> Text {
  vocabulary = Vocabulary.new("quoi quoiqu'il peut être peut-être".words().list())
  shown(vocabulary.check_sentence(expected, answer))
}

test with_compounds {
  "quoi qu'il", "quoiqu'il" => "wrong [quoi/quoiqu:different_word -qu il]"
  "peut-être", "peut-etre"  => "accent_slip [peut être/etre:accent_slip]"
  "peut être", "peut-être"  => "punctuation_slip [peut être]"
}

test "only a whole run is looked up" {
  expect english().check_sentence("I couldn't've", "I wouldn't've").verdict == :typo
  expect english().check_sentence("I couldn't", "I wouldn 't").verdict == :typo
  expect english().check_sentence("I couldn't", each("I 'wouldn't'", "I wouldn't-")).verdict
    == :wrong
}

test "a listed compound isn't forgiven an accent" {
  expect with_compounds("peut-etre", "peut-être") == "wrong [peut etre/être:different_word]"
}

test "a part that's another word doesn't join, however it's written or listed" {
  vocabulary = Vocabulary.new(["À", "cœur"], each(Case.all))
  (expected, answer) = each(
    ("il a", "ila\u{300}"),
    ("a ssa", "àßa"),
    ("a la", "a\u{ad}\u{300}la"),
    ("le coeur", "lecœur"),
  )

  expect not vocabulary.check_sentence(expected, answer).marks.any(mark => mark is :join(_, _, _))
}

test "another word isn't excused when its apostrophe is left out" {
  vocabulary = Vocabulary.new(["I", "go", "couldn't", "wouldn't"])
  marking = vocabulary.check_sentence("I couldn't go.", "I wouldnt go.")
  expect shown(marking) == "wrong [I couldn/wouldnt:different_word -t go]"
  expect marking.marks[2] == :missing(Written { text: "t", start: 9 })
}

test "a cut inside ß leaves the accent with the second part" {
  vocabulary = Vocabulary.new(["das", "daß", "sind"])
  expect shown(vocabulary.check_sentence("das sind", "daßind")) == "typo [das&sind/daßind]"
}
