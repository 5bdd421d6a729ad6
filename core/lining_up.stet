// Finds the best way to line up the words of an answer with the expected ones.

import ../forgiving { Verdict }

// Each step takes this many of the next words of each text.
pub table Step | expected_count: Size | typed_count: Size {
  pair         | 1                    | 1
  join         | 2                    | 1
  missing      | 1                    | 0
  extra        | 0                    | 1
}

// The steps take each word of both texts.
pub spec fn cover(steps: [Step], expected_count: Int, typed_count: Int) -> Bool {
  steps.sum(step => step.expected_count) == expected_count
    and steps.sum(step => step.typed_count) == typed_count
}

// The faults, and then the correct pairs and the forgiven ones, both negated so that less is
// better.
type Cost = (Int, Int, Int)

spec fn counts_up_to(cost: Cost, marks: Int) -> Bool {
  0 <= cost.0 <= marks and -marks <= cost.1 <= 0 and -marks <= cost.2 <= 0
}

fn with_fault(cost: Cost) -> Cost { (cost.0 + 1, cost.1, cost.2) }

fn with_pair(cost: Cost, verdict: Verdict) -> Cost {
  match verdict {
    :correct => (cost.0, cost.1 - 1, cost.2)
    :accent_slip | :typo => (cost.0, cost.1, cost.2 - 1)
    :different_word => with_fault(cost)
  }
}

// The best way for each end of the expected text, given the typed words so far. The first
// difference settles a tie, so those are added from the last to the first.
//
// `costs` has an item for the expected words from each on. `first_steps` has a row for each typed
// word, which says how each of those ways began once that word was added.
pub type Lineup {
  pub readonly expected_count: Size,
  pub readonly first_steps: List<List<Step>> = [],
  costs: List<Cost>,
}
  claim @costs.size == @expected_count + 1
  claim every row in @first_steps { row.size == @expected_count }
  claim every at, cost in @costs { counts_up_to(cost, @expected_count - at + @first_steps.size) }

pub fn Lineup.new(expected_count: Size) -> Lineup {
  claim result.expected_count == expected_count and result.first_steps.is_empty()

  costs: List<Cost> = List.filled_by(expected_count + 1, at => (expected_count - at, 0, 0))
  Lineup { expected_count, costs }
}

// Adds a typed word before the others, by its verdict for each expected word, and whether it joins
// that word and the next. Where ways tie, a pair comes first, then a join, and then a missing word.
pub fn Lineup.add_in_front(edit self, verdicts: [Verdict], joins: [Bool]) {
  proved require verdicts.size == @expected_count and joins.size == @expected_count
  proved require joins.last() != true
  claim @expected_count == old @expected_count and @first_steps.size == old @first_steps.size + 1
  claim never panics

  var steps = List.filled(verdicts.size, Step.pair)
  var after_pair = @costs[verdicts.size], after_join = after_pair
  @costs[verdicts.size] = with_fault(after_pair)
  for at in reverse 0..verdicts.size {
    invariant counts_up_to(after_pair, verdicts.size - at + @first_steps.size)

    var step = Step.pair, cost = with_pair(after_pair, verdicts[at])
    joined = with_pair(after_join, :typo)
    missing = with_fault(@costs[at + 1])
    extra = with_fault(@costs[at])
    if joins[at] and joined < cost { (step, cost) = (:join, joined) }
    if missing < cost { (step, cost) = (:missing, missing) }
    if extra < cost { (step, cost) = (:extra, extra) }
    (after_pair, after_join) = (@costs[at], after_pair)
    (steps[at], @costs[at]) = (step, cost)
  }

  @first_steps.push(steps)
}

// Returns the way that costs least.
pub fn Lineup.best(self) -> List<Step> {
  claim cover(result, @expected_count, @first_steps.size)

  var steps = List<Step>(), expected_at: Size = 0, typed_left = @first_steps.size
  while expected_at < @expected_count or typed_left > 0 {
    invariant cover(steps, expected_at, @first_steps.size - typed_left)
    decreases @expected_count - expected_at + typed_left

    step: Step = if typed_left == 0 {
      :missing
    } else if expected_at == @expected_count {
      :extra
    } else {
      @first_steps[typed_left - 1][expected_at]
    }

    steps.push(step)
    expected_at += step.expected_count
    typed_left -= step.typed_count
  }

  steps
}
