// A methodical player, who shows that a puzzle can be solved in time and sets a score to beat.
import ./charter { Charter }
import ./coalition { Coalition, coalitions }
import ./voting { Weights, passes }

// The motions that settle every coalition, when each is chosen to be as near a toss-up as any.
// The secret weights only supply the results.
pub fn methodical_motions(charter: Charter, secret: Weights) -> List<Coalition> {
  threshold = charter.threshold
  var possible = charter.allotments(), motions = List<Coalition>()
  loop {
    group = closest_call(possible, threshold) else return motions
    passed = passes(secret, threshold, group)
    possible.retain(held => passes(held, threshold, group) == passed)
    motions.push(group)
  }
}

// The coalition that splits the possibilities most evenly, or none if they all agree.
fn closest_call(possible: [Weights], threshold: Int) -> Coalition? {
  var best: Coalition? = none, largest_minority = 0
  for group in coalitions {
    passing = possible.count(held => passes(held, threshold, group))
    minority = min(passing, possible.size - passing)
    if minority > largest_minority {
      best = group
      largest_minority = minority
    }
  }

  best
}
