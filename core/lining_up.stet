// Finds the best way to line up the words of an answer with the expected ones.

import ../forgiving { Verdict }

// Each step takes this many of the next words of each text.
pub table Step | expected_count: Size | typed_count: Size {
  pair         | 1                    | 1
  join         | 2                    | 1
  missing      | 1                    | 0
  extra        | 0                    | 1
}

pub spec fn expected_in(steps: [Step]) -> Int { steps.sum(step => step.expected_count) }

pub spec fn typed_in(steps: [Step]) -> Int { steps.sum(step => step.typed_count) }

// The steps take each word of both texts.
pub spec fn cover(steps: [Step], expected_count: Int, typed_count: Int) -> Bool {
  expected_in(steps) == expected_count and typed_in(steps) == typed_count
}

// The faults, and then the correct pairs and the forgiven ones, both negated so that less is
// better.
type Cost = (Int, Int, Int)

spec fn counts_up_to(cost: Cost, marks: Int) -> Bool {
  0 <= cost.0 <= marks and -marks <= cost.1 <= 0 and -marks <= cost.2 <= 0
}

fn with_fault(cost: Cost) -> Cost { (cost.0 + 1, cost.1, cost.2) }

fn with_pair(cost: Cost, verdict: Verdict) -> Cost {
  match verdict {
    :correct => (cost.0, cost.1 - 1, cost.2)
    :accent_slip | :typo => (cost.0, cost.1, cost.2 - 1)
    :different_word => with_fault(cost)
  }
}

// The best way for each end of the expected text, given the typed words so far. The first
// difference settles a tie, so those are added from the last to the first.
//
// `costs` has an item for the expected words from each on. `first_steps` has a row for each typed
// word, which says how each of those ways began once that word was added.
pub type Lineup {
  pub readonly expected_count: Size,
  pub readonly first_steps: List<List<Step>> = [],
  costs: List<Cost>,
}
  claim @costs.size == @expected_count + 1
  claim every row in @first_steps { row.size == @expected_count and row.last() != :join }
  claim every at, cost in @costs { counts_up_to(cost, @expected_count - at + @first_steps.size) }

// The expected words from `at` on can be lined up with the typed ones with no fault.
pub spec fn Lineup.fits_from(self, at: Int) -> Bool { 0 <= at < @costs.size and @costs[at].0 == 0 }

// The best way from these two words on begins with `step`, unless a text has run out.
pub spec fn Lineup.begins_with(self, step: Step, expected_at: Int, typed_at: Int) -> Bool {
  if 0 <= expected_at < @expected_count and 0 <= typed_at < @first_steps.size {
    step == @first_steps[@first_steps.size - 1 - typed_at][expected_at]
  }
}

pub fn Lineup.new(expected_count: Size) -> Lineup {
  claim result.expected_count == expected_count and result.first_steps.is_empty()
  claim every at in 0..=expected_count { result.fits_from(at) == (at == expected_count) }

  costs: List<Cost> = List.filled_by(expected_count + 1, at => (expected_count - at, 0, 0))
  Lineup { expected_count, costs }
}

// Adds a typed word before the others, by its verdict for each expected word, and whether it joins
// that word and the next. Where ways tie, a pair comes first, then a join, and then a missing word.
pub fn Lineup.add_in_front(edit self, verdicts: [Verdict], joins: [Bool]) {
  proved require verdicts.size == @expected_count and joins.size == @expected_count
  proved require joins.last() != true
  claim @adds_to(old self, verdicts, joins)
  claim never panics

  spec before = self
  var steps = List.filled(verdicts.size, Step.pair)
  var after_pair = @costs[verdicts.size], after_join = after_pair
  @costs[verdicts.size] = with_fault(after_pair)
  for at in reverse 0..verdicts.size {
    invariant after_pair == before.costs[at]
      and after_join == before.costs[min(at + 1, verdicts.size)]

    // The costs from `at` on include the new word.
    invariant every i in at..verdicts.size {
      is_chosen_well(steps[i], @costs[i].0 == 0, before, i, verdicts[i], joins[i])
    }

    var step = Step.pair, cost = with_pair(after_pair, verdicts[at])
    joined = with_pair(after_join, :typo)
    missing = with_fault(@costs[at + 1])
    extra = with_fault(@costs[at])
    if joins[at] and joined < cost { (step, cost) = (:join, joined) }
    if missing < cost { (step, cost) = (:missing, missing) }
    if extra < cost { (step, cost) = (:extra, extra) }
    (after_pair, after_join) = (@costs[at], after_pair)
    (steps[at], @costs[at]) = (step, cost)
  }

  @first_steps.push(steps)
}

// This is `rest` with one more typed word in front.
pub spec fn Lineup.adds_to(self, rest: Lineup, verdicts: [Verdict], joins: [Bool]) -> Bool {
  require verdicts.size == rest.expected_count and joins.size == rest.expected_count

  @expected_count == rest.expected_count
    and @first_steps.size == rest.first_steps.size + 1
    and @first_steps[..rest.first_steps.size] == rest.first_steps
    and not @fits_from(@expected_count)
    and every at, step in @first_steps[rest.first_steps.size] {
      is_chosen_well(step, @fits_from(at), rest, at, verdicts[at], joins[at])
    }
}

// A way with no fault is found if there is one, and then `step` begins it.
spec fn is_chosen_well(
  step: Step,
  fits: Bool,
  rest: Lineup,
  at: Int,
  verdict: Verdict,
  joins: Bool,
) -> Bool {
  pair_fits = verdict is not :different_word and rest.fits_from(at + 1)
  join_fits = joins and rest.fits_from(at + 2)
  fits == (pair_fits or join_fits)
    and (joins or step is not :join)
    and if fits {
      (step is :pair and pair_fits) or (step is :join and join_fits)
    }
}

// Returns the way that costs least.
pub fn Lineup.best(self) -> List<Step> {
  claim cover(result, @expected_count, @first_steps.size)
  claim every done, step in result {
    @begins_with(step, expected_in(result[..done]), typed_in(result[..done]))
  }

  var steps = List<Step>(), expected_at: Size = 0, typed_left = @first_steps.size
  while expected_at < @expected_count or typed_left > 0 {
    // The steps so far lead to these two words.
    invariant cover(steps, expected_at, @first_steps.size - typed_left)
    decreases @expected_count - expected_at + typed_left

    step: Step = if typed_left == 0 {
      :missing
    } else if expected_at == @expected_count {
      :extra
    } else {
      @first_steps[typed_left - 1][expected_at]
    }

    steps.push(step)
    expected_at += step.expected_count
    typed_left -= step.typed_count
  }

  steps
}
