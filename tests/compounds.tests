// Typed words that apostrophes or hyphens link.

import forgiving { Case, Vocabulary, Written }
import ./helpers { lesson, marked, shown }

test marked {
  "quoi qu'il", "quoiqu'il" => "wrong [quoi/quoiqu:different_word -qu il]"
  "peut-être", "peut-etre"  => "accent_slip [peut être/etre:accent_slip]"
}

test "a listed compound is forgiven its punctuation" {
  expect marked("peut être", "peut-être") == "punctuation_slip [peut être]"
}

test "another word isn't excused because it has an apostrophe" {
  marking = lesson().check_sentence("I couldn't go.", "I wouldn't go.")
  expect shown(marking) == "wrong [I couldn/wouldn:different_word t go]"
  expect marking.marks[1] == :pair(
    Written { text: "couldn", start: 2 },
    Written { text: "wouldn", start: 2 },
    :different_word,
  )
  expect lesson(each(Case.all)).check_sentence("I couldn't go.", "I Wouldn’t go.").verdict == :wrong
}

test "a slip in a word with an apostrophe is still a typo" {
  answer = each("I cuoldn't go.", "I couldnt go.")
  expect lesson().check_sentence("I couldn't go.", answer).verdict == :typo
  expect lesson(:significant).check_sentence("I couldn't go.", "I Couldn't go.").verdict == :typo
}

test "another word isn't excused when its apostrophe is left out" {
  vocabulary = Vocabulary.new(["I", "go", "couldn't", "wouldn't"])
  marking = vocabulary.check_sentence("I couldn't go.", "I wouldnt go.")
  expect shown(marking) == "wrong [I couldn/wouldnt:different_word -t go]"
  expect marking.marks[2] == :missing(Written { text: "t", start: 9 })
}

test "only a whole run is looked up" {
  expect lesson().check_sentence("I couldn't've", "I wouldn't've").verdict == :typo
  expect lesson().check_sentence("I couldn't", "I wouldn 't").verdict == :typo
  expect lesson().check_sentence("I couldn't", each("I 'wouldn't'", "I wouldn't-")).verdict
    == :wrong
}

test "a listed compound isn't forgiven an accent" {
  expect marked("peut-etre", "peut-être") == "wrong [peut etre/être:different_word]"
}
