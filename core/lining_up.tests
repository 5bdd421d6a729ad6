import random
import /tests/plain

// `rows` has a row for each typed word. Each bit of `joined` is a join, in the same order.
fn expect_best_way(expected_count: Size, rows: [List<Verdict>], joined: Int) {
  joins = List.filled_by(rows.size, j => List.filled_by(expected_count, i => {
    i + 1 < expected_count and joined / 2.pow(j * (expected_count - 1) + i) % 2 == 1
  }))

  var lineup = Lineup.new(expected_count)
  for j, row in reverse rows { lineup.add_in_front(row, joins[j]) }
  expect lineup.best().map(step => step.name.first_bytes(1)).join("")
    == plain.best_way(expected_count, rows.size, (i, j) => rows[j][i].name, (i, j) => joins[j][i])
}

test "every small table of verdicts is lined up in the best way" {
  (expected_count, typed_count) = each((0, 0), (0, 2), (2, 0), (1, 3), (3, 1), (2, 3), (3, 2))
  kinds = [Verdict.correct, :typo, :different_word]
  for number in 0..3.pow(expected_count * typed_count) {
    rows = List.filled_by(typed_count, j => {
      List.filled_by(expected_count, i => kinds[number / 3.pow(j * expected_count + i) % 3])
    })

    for joined in 0..2.pow(max(expected_count - 1, 0) * typed_count) {
      expect_best_way(expected_count, rows, joined)
    }
  }
}

test "a larger table is lined up in the best way" (seed: u32) {
  var rng = random.new(seed)
  expected_count = rng.between(2, 5)
  share_wrong = rng.float()
  rows = List.filled_by(rng.between(2, 5), _ => {
    List.filled_by(expected_count, _ => {
      if rng.chance(share_wrong) { Verdict.different_word } else { Verdict.all[rng.below(3)] }
    })
  })

  expect_best_way(expected_count, rows, 0)
  expect_best_way(expected_count, rows, rng.below(1 << 20))
}
