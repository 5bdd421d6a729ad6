import forgiving { Match, Vocabulary }

fn vocabulary() -> Vocabulary { Vocabulary.new("ทำงาน น้ำ แมว ທຳ को કો".words().list()) }

test "a vowel sign that's typed in parts is correct, and is found" {
  (expected, answer) = each(
    ("ทำงาน", "ท\u{e4d}\u{e32}งาน"),
    ("น้ำ", "น\u{e4d}\u{e49}\u{e32}"),
    ("น้ำ", "น\u{e49}\u{e4d}\u{e32}"),
    ("แมว", "\u{e40}\u{e40}มว"),
    ("ທຳ", "ທ\u{ecd}\u{eb2}"),
    ("को", "क\u{93e}\u{947}"),
    ("કો", "ક\u{ac7}\u{abe}"),
  )

  expect vocabulary().check(expected, answer) == :correct
  expect vocabulary().near(answer, 0) == [Match { word: expected, edits: 0 }]
}

test "a missing tone mark or a missing part is still a slip" {
  expect vocabulary().check("น้ำ", "น\u{e4d}\u{e32}") == :accent_slip
  expect vocabulary().check("แมว", "เมว") == :typo
  expect vocabulary().check("को", "का") == :different_word
}
