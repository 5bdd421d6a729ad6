import forgiving { Match, Vocabulary }

fn korean_words() -> List<Str> { "먹어 사람 학교 일기 사과".words().list() }

test "one slipped key in Korean is a typo, and is found" {
  (expected, answer) = each(
    ("먹어", "머거"),
    ("사람", "살마"),
    ("학교", "학ㄱ"),
    ("학교", "하교"),
    ("일기", "읽"),
    ("사과", "사가ㅗ"),
  )

  korean = Vocabulary.new(korean_words())
  expect korean.check(expected, answer) == :typo
  expect korean.near(answer, 1) == [Match { word: expected, edits: 1 }]
}

test "loose jamo are an accent slip" {
  korean = Vocabulary.new(korean_words())
  expect korean.check("사람", "ㅅㅏㄹㅏㅁ") == :accent_slip
  expect not korean.has("ㅅㅏㄹㅏㅁ")
}

test "another Korean word is never excused" {
  expect Vocabulary.new(korean_words() + ["하교"]).check("학교", "하교") == :different_word
}
