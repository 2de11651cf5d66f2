// How a motion is decided, and when two sets of weights amount to the same charter.
import ./coalition { Coalition, Seat, coalition_count, includes, is_within, seat_count, seats }

pub type Weight = Int where 0 <= it <= 999, "Write a whole number from 0 to 999."

// How many votes each seat holds.
pub type Weights = List<Weight> where it.size == seat_count

pub fn tally(weights: Weights, group: Coalition) -> Int {
  claim result == seats.sum(seat => if includes(group, seat) { weights[seat] } else { 0 })

  var votes = 0
  for seat in 0..seat_count {
    if includes(group, seat) { votes += weights[seat] }
  }

  votes
}

pub fn passes(weights: Weights, threshold: Int, group: Coalition) -> Bool {
  // Most other claims are in terms of this function, so they wouldn't notice a slip in it.
  claim result
    == (seats.sum(seat => if includes(group, seat) { weights[seat] } else { 0 }) >= threshold)

  tally(weights, group) >= threshold
}

// Winning another councilor over never sinks a motion.
pub proof fn support_never_hurts(weights: Weights, part: Coalition, whole: Coalition) {
  require is_within(part, whole)
  claim tally(weights, part) <= tally(weights, whole)
}

// The coalitions that pass under one set of weights and fail under the other.
pub fn disagreements(a: Weights, b: Weights, threshold: Int) -> List<Coalition> {
  claim every group: Coalition {
    result.has(group) == (passes(a, threshold, group) != passes(b, threshold, group))
  }

  // None is listed twice, so they can be counted.
  claim every at in 1..result.size { result[at - 1] < result[at] }

  var found = List<Coalition>()
  for group in 0..coalition_count {
    if passes(a, threshold, group) != passes(b, threshold, group) { found.push(group) }
  }

  found
}
