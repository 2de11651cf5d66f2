// The real bill, for which every councilor has a price.
import ./coalition { Coalition, coalition_count, everybody, includes, seats }
import ./voting { Weights, passes, tally }

// What each councilor asks, in guineas. Prices add up over a coalition just as votes do.
pub type Prices = Weights

pub fn cost(prices: Prices, group: Coalition) -> Int {
  claim result == seats.sum(seat => if includes(group, seat) { prices[seat] } else { 0 })

  tally(prices, group)
}

// A coalition that carries the bill, and that no other such coalition undercuts.
pub fn cheapest(held: Weights, threshold: Int, prices: Prices) -> Coalition {
  require passes(held, threshold, everybody)
  claim passes(held, threshold, result)
  claim every group: Coalition {
    if passes(held, threshold, group) { cost(prices, result) <= cost(prices, group) }
  }

  var best: Coalition = everybody
  for group in 0..coalition_count {
    if passes(held, threshold, group) and cost(prices, group) < cost(prices, best) { best = group }
  }

  best
}

pub type Fate = defeated | overpaid(Int) | bargain

// Any coalition that ties for the lowest cost is a bargain.
pub fn fate(held: Weights, threshold: Int, prices: Prices, backers: Coalition) -> Fate {
  require passes(held, threshold, everybody)
  spec is_undercut = any group: Coalition {
    passes(held, threshold, group) and cost(prices, group) < cost(prices, backers)
  }

  claim (result == :defeated) == not passes(held, threshold, backers)
  claim (result == :bargain) == (passes(held, threshold, backers) and not is_undercut)

  // The excess is the most that any other winning coalition would have saved.
  claim if result is :overpaid(amount) {
    any group: Coalition {
      passes(held, threshold, group) and cost(prices, backers) - cost(prices, group) == amount
    }
  }

  claim if result is :overpaid(amount) {
    amount > 0 and every group: Coalition {
      if passes(held, threshold, group) { cost(prices, backers) - cost(prices, group) <= amount }
    }
  }

  if not passes(held, threshold, backers) { return :defeated }
  excess = cost(prices, backers) - cost(prices, cheapest(held, threshold, prices))
  if excess > 0 { :overpaid(excess) } else { :bargain }
}
