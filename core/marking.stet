// Marks each word of a sentence.

part of forgiving

fn Vocabulary.mark(self, wanted: [Written], typed: [Written], tolerance: Tolerance) -> List<Mark> {
  from wanted, typed

  steps = line_up(wanted.size, typed.size, at => {
    wanted.map(word => @check(word.text, typed[at].text, tolerance))
  })

  var marks = List<Mark>(), wanted_at: Size = 0, typed_at: Size = 0
  for step in steps {
    marks.push(match step {
      :pair => {
        verdict = @check(wanted[wanted_at].text, typed[typed_at].text, tolerance)
        :pair(wanted[wanted_at], typed[typed_at], verdict)
      }
      :missing => :missing(wanted[wanted_at])
      :extra => :extra(typed[typed_at])
    })

    if step is not :extra { wanted_at += 1 }
    if step is not :missing { typed_at += 1 }
  }

  marks
}

// The verdict for an answer that has words, and isn't the expected sentence.
fn worst_of(marks: [Mark]) -> SentenceVerdict {
  if marks.any(mark => mark is :pair(_, _, :different_word) | :missing(_) | :extra(_)) {
    return :wrong
  }

  if marks.any(mark => mark is :pair(_, _, :typo)) { return :typo }
  if marks.any(mark => mark is :pair(_, _, :accent_slip)) { return :accent_slip }
  :punctuation_slip
}
