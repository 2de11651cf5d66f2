// How a motion would split the arrangements of the weights.
import ./coalition { Coalition, coalition_count }
import ./voting { Weights, passes }

// A motion passes in `passing` arrangements, out of `total`.
pub data Odds { passing: Int, total: Int }

pub fn odds_of(possible: [Weights], threshold: Int, group: Coalition) -> Odds {
  Odds { passing: possible.count(held => passes(held, threshold, group)), total: possible.size }
}

pub fn Odds.text(self) -> Text { "{@passing.with_commas()} of {@total.with_commas()}" }

// The larger this is, the more even the split. It's 0 for a motion that's settled.
pub fn Odds.minority(self) -> Int { min(@passing, @total - @passing) }

pub data Suggestion { group: Coalition, odds: Odds }

// The coalition that splits the possibilities most evenly, or none if they all agree. Gupta has the
// highest bit and Ashby the lowest, so the first of a tie leaves out Gupta if it can, and so on.
pub fn closest_call(possible: [Weights], threshold: Int) -> Suggestion? {
  claim if result is none {
    every group: Coalition { is_agreed(possible, threshold, group) }
  }

  var best: Suggestion? = none, largest_minority = 0
  for group in 0..coalition_count {
    invariant if best is none {
      largest_minority == 0
        and every earlier in 0..group { is_agreed(possible, threshold, earlier) }
    }

    odds = odds_of(possible, threshold, group)
    if odds.minority() > largest_minority {
      best = Suggestion { group, odds }
      largest_minority = odds.minority()
    }
  }

  best
}

spec fn is_agreed(possible: [Weights], threshold: Int, group: Coalition) -> Bool {
  every a in possible {
    every b in possible { passes(a, threshold, group) == passes(b, threshold, group) }
  }
}
