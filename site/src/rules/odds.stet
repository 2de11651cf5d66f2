// How a motion would split the arrangements of the weights.
import ./coalition { Coalition, coalition_count, seat_count }
import ./voting { Weights, passes, tally }

// A motion passes in `passing` arrangements, out of `total`.
pub data Odds { passing: Int, total: Int }

pub fn odds_of(possible: [Weights], threshold: Int, group: Coalition) -> Odds {
  Odds { passing: possible.count(held => passes(held, threshold, group)), total: possible.size }
}

pub fn Odds.text(self) -> Text { "{@passing.with_commas()} of {@total.with_commas()}" }

// The larger this is, the more even the split. It's 0 for a motion that's settled.
pub fn Odds.minority(self) -> Int {
  claim 2 * result == @total - (2 * @passing - @total).abs()

  min(@passing, @total - @passing)
}

pub data Suggestion { group: Coalition, odds: Odds }

// The coalition that splits the possibilities most evenly, or none if they all agree. Gupta has the
// highest bit and Ashby the lowest, so the first of a tie leaves out Gupta if it can, and so on.
pub fn closest_call(possible: [Weights], threshold: Int) -> Suggestion? {
  claim (result is none) == every group: Coalition { is_agreed(possible, threshold, group) }
  claim if result is some(best) {
    best.odds == odds_of(possible, threshold, best.group) and 0 < best.odds.passing < possible.size
  }

  // No group is more even, and none that comes earlier is as even.
  claim every group: Coalition {
    rival = odds_of(possible, threshold, group).minority()
    if result is some(best) {
      rival <= best.odds.minority() and (group >= best.group or rival < best.odds.minority())
    } else {
      rival == 0
    }
  }

  passing = passing_counts(possible, threshold)
  var best: Suggestion? = none, largest_minority = 0
  for group in 0..coalition_count {
    invariant if best is some(found) {
      found.odds == odds_of(possible, threshold, found.group)
        and found.odds.minority() == largest_minority > 0
        and found.group < group
        and every earlier in 0..found.group {
          odds_of(possible, threshold, earlier).minority() < largest_minority
        }
    } else {
      largest_minority == 0
    }

    invariant every earlier in 0..group {
      odds_of(possible, threshold, earlier).minority() <= largest_minority
    }

    odds = Odds { passing: passing[group], total: possible.size }
    if odds.minority() > largest_minority {
      best = Suggestion { group, odds }
      largest_minority = odds.minority()
    }
  }

  best
}

// In how many arrangements each coalition passes. Asking `odds_of` 128 times is too slow at Chief
// Whip.
fn passing_counts(possible: [Weights], threshold: Int) -> List<Int> {
  claim result.size == coalition_count
  claim every group: Coalition { result[group] == odds_of(possible, threshold, group).passing }

  var counts = List.filled(coalition_count, 0), tallies = List.filled(coalition_count, 0)
  for held in possible {
    tally_all(held, edit tallies)
    for group in 0..coalition_count {
      if tallies[group] >= threshold { counts[group] += 1 }
    }
  }

  counts
}

// Each coalition's votes are those of its last member, added to those of the rest.
fn tally_all(held: Weights, edit tallies: [Int]) {
  require tallies.size == coalition_count
  claim every group: Coalition { tallies[group] == tally(held, group) }

  tallies[0] = 0
  for seat in 0..seat_count {
    (alone, votes) = (1 << seat, held[seat])
    for rest in 0..alone { tallies[alone + rest] = tallies[rest] + votes }
  }
}

spec fn is_agreed(possible: [Weights], threshold: Int, group: Coalition) -> Bool {
  every a in possible {
    every b in possible { passes(a, threshold, group) == passes(b, threshold, group) }
  }
}
