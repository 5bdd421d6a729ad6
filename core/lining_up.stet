// Finds the best way to line up the words of an answer with the expected ones.

import ../forgiving { Verdict }

// A pair takes the next word of both texts, and the others take one.
pub type Step = pair | missing | extra

// The faults, and then the correct pairs and the forgiven ones, both negated so that less is
// better.
type Cost = (Int, Int, Int)

fn with_fault(cost: Cost) -> Cost { (cost.0 + 1, cost.1, cost.2) }

fn with_pair(cost: Cost, verdict: Verdict) -> Cost {
  match verdict {
    :correct => (cost.0, cost.1 - 1, cost.2)
    :accent_slip | :typo => (cost.0, cost.1, cost.2 - 1)
    :different_word => with_fault(cost)
  }
}

// Returns the way that costs least. Where ways tie, a pair comes first, and then a missing word.
// `verdicts_of` is called once for each typed word, and gives its verdict for each expected one.
pub fn line_up(
  expected_count: Size,
  typed_count: Size,
  verdicts_of: fn(Size) -> List<Verdict>,
) -> List<Step> {
  // The first difference settles a tie, so this works from the ends of the texts. Each row is for
  // the typed words from one on, and its items are for the expected words from each on.
  var costs: List<Cost> = List.filled_by(expected_count + 1, at => (expected_count - at, 0, 0))
  var first_steps = List.filled(typed_count, List<Step>())
  for typed_at in reverse 0..typed_count {
    first_steps[typed_at] = add_typed_word(edit costs, verdicts_of(typed_at))
  }

  follow(first_steps, expected_count)
}

// Turns `costs` into the row for one more typed word, and returns the first step of each best way.
fn add_typed_word(edit costs: [Cost], verdicts: [Verdict]) -> List<Step> {
  var steps = List.filled(verdicts.size, Step.pair)
  var after_pair = costs[verdicts.size]
  costs[verdicts.size] = with_fault(after_pair)
  for at in reverse 0..verdicts.size {
    paired = with_pair(after_pair, verdicts[at])
    missing = with_fault(costs[at + 1])
    extra = with_fault(costs[at])
    after_pair = costs[at]
    (steps[at], costs[at]) = if paired <= missing and paired <= extra {
      (Step.pair, paired)
    } else if missing <= extra {
      (Step.missing, missing)
    } else {
      (Step.extra, extra)
    }
  }

  steps
}

fn follow(first_steps: [List<Step>], expected_count: Size) -> List<Step> {
  var steps = List<Step>(), expected_at: Size = 0, typed_at: Size = 0
  while expected_at < expected_count or typed_at < first_steps.size {
    step: Step = if typed_at == first_steps.size {
      :missing
    } else if expected_at == expected_count {
      :extra
    } else {
      first_steps[typed_at][expected_at]
    }

    steps.push(step)
    if step is not :extra { expected_at += 1 }
    if step is not :missing { typed_at += 1 }
  }

  steps
}
