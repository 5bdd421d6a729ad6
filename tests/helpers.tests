// What several files of tests share. The plain versions are in plain.tests.

import forgiving { Case, Marking, Tolerance, Vocabulary }

// Allows as many edits as any tolerance can.
pub const lenient = Tolerance { one_edit_from: 2, two_edits_from: 3 }

// The vocabulary for tests of sentences. Some go by what it lacks, such as "Es" and "peutêtre".
pub fn lesson(case: Case = :ignored) -> Vocabulary {
  words = """
    le la l il a à en et est né chat noir eau boit mange mangé poisson poison élève fait degrés km
    litres écrire décrire égal légal weekend peut être peut-être quoi quoiqu'il
    es ist das gut Haus Maus Essen essen
    I go could would couldn't wouldn't
    """

  Vocabulary.new(words.words().list(), case)
}

pub fn marked(expected: Str, answer: Str, case: Case = :ignored) -> Text {
  shown(lesson(case).check_sentence(expected, answer))
}

// A correct pair is its typed word. The others are -missing, +extra, expected/typed:verdict and
// first&second/typed.
pub fn shown(marking: Marking) -> Text {
  marks = marking.marks.map(mark => match mark {
    :pair(_, typed, :correct) => "{typed.text}"
    :pair(wanted, typed, verdict) => "{wanted.text}/{typed.text}:{verdict.name}"
    :join(first, second, typed) => "{first.text}&{second.text}/{typed.text}"
    :missing(wanted) => "-{wanted.text}"
    :extra(typed) => "+{typed.text}"
  })

  "{marking.verdict.name} [{marks.join(" ")}]"
}
