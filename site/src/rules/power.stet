// What a councilor's votes are really worth, which isn't the same as how many there are.
import ./coalition { Coalition, Seat, coalition_count, coalitions, everybody, includes, toggled }
import ./voting { Weights, passes }

// Nothing passes without this councilor.
pub fn is_essential(held: Weights, threshold: Int, seat: Seat) -> Bool {
  claim result
    == every group: Coalition { includes(group, seat) or not passes(held, threshold, group) }

  not passes(held, threshold, toggled(everybody, seat))
}

// No result changes when this councilor changes sides.
pub fn never_matters(held: Weights, threshold: Int, seat: Seat) -> Bool {
  claim result == every group: Coalition {
    passes(held, threshold, group) == passes(held, threshold, toggled(group, seat))
  }

  for group in 0..coalition_count {
    if can_turn(held, threshold, group, seat) { return false }
  }

  true
}

// No result changes when one of these two joins a group in place of the other.
pub fn are_interchangeable(held: Weights, threshold: Int, a: Seat, b: Seat) -> Bool {
  claim result == every group: Coalition {
    if not includes(group, a) and not includes(group, b) {
      passes(held, threshold, toggled(group, a)) == passes(held, threshold, toggled(group, b))
    }
  }

  for group in 0..coalition_count {
    if includes(group, a) or includes(group, b) { continue }
    if can_turn(held, threshold, group, a) != can_turn(held, threshold, group, b) { return false }
  }

  true
}

// Of the 64 ways that the other six can vote, how many leave the result to this councilor.
pub fn casting_votes(held: Weights, threshold: Int, seat: Seat) -> Int {
  coalitions.count(group => includes(group, seat) and can_turn(held, threshold, group, seat))
}

fn can_turn(held: Weights, threshold: Int, group: Coalition, seat: Seat) -> Bool {
  passes(held, threshold, group) != passes(held, threshold, toggled(group, seat))
}
