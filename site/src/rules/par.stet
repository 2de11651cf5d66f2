// A methodical player, who shows that a puzzle can be solved in time and sets a score to beat.
import ./charter { Charter, is_drawn_from }
import ./coalition { Coalition }
import ./odds { closest_call }
import ./voting { Weights, passes }

spec fn agree_on(motions: [Coalition], a: Weights, b: Weights, threshold: Int) -> Bool {
  every group in motions { passes(a, threshold, group) == passes(b, threshold, group) }
}

// The motions that settle every coalition, when each is chosen to be as near a toss-up as any.
// The secret weights only supply the results.
pub fn methodical_motions(charter: Charter, secret: Weights) -> List<Coalition> {
  proved require is_drawn_from(secret, charter.brass)

  // Any arrangement that gives the secret's results on these motions gives them on all 128.
  claim every held: Weights {
    if is_drawn_from(held, charter.brass) and agree_on(result, held, secret, charter.threshold) {
      every group: Coalition {
        passes(held, charter.threshold, group) == passes(secret, charter.threshold, group)
      }
    }
  }

  threshold = charter.threshold
  var possible = charter.allotments(), motions = List<Coalition>()
  loop {
    invariant every held: Weights {
      possible.has(held)
        == (is_drawn_from(held, charter.brass) and agree_on(motions, held, secret, threshold))
    }

    group = closest_call(possible, threshold)?.group else return motions
    passed = passes(secret, threshold, group)
    possible.retain(held => passes(held, threshold, group) == passed)
    motions.push(group)
  }
}
