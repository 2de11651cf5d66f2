// How a motion would split the arrangements of the weights.
import ./coalition { Coalition }
import ./voting { Weights, passes }

// A motion passes in `passing` arrangements, out of `total`.
pub data Odds { passing: Int, total: Int }

pub fn odds_of(possible: [Weights], threshold: Int, group: Coalition) -> Odds {
  Odds { passing: possible.count(held => passes(held, threshold, group)), total: possible.size }
}

pub fn Odds.text(self) -> Text { "{@passing.with_commas()} of {@total.with_commas()}" }
