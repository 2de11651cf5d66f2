// How the clerk would play, by taking each of his own suggestions. That shows that a puzzle can be
// solved in time, and the number of his motions is its par.
import ./charter { Charter, is_drawn_from }
import ./clerk { Clerk, Minute }
import ./coalition { Coalition }
import ./voting { Weights, passes }

spec fn agree_on(motions: [Coalition], a: Weights, b: Weights, threshold: Int) -> Bool {
  every group in motions { passes(a, threshold, group) == passes(b, threshold, group) }
}

fn true_minutes(motions: [Coalition], secret: Weights, threshold: Int) -> List<Minute> {
  motions.map(supporters => Minute { supporters, passed: passes(secret, threshold, supporters) })
}

// The motions that settle every coalition, when each is chosen to be as near a toss-up as any.
// The secret weights only supply the results.
pub fn par_motions(charter: Charter, secret: Weights) -> List<Coalition> {
  proved require is_drawn_from(secret, charter.brass)

  // Any arrangement that gives the secret's results on these motions gives them on all 128.
  claim every held: Weights {
    if is_drawn_from(held, charter.brass) and agree_on(result, held, secret, charter.threshold) {
      every group: Coalition {
        passes(held, charter.threshold, group) == passes(secret, charter.threshold, group)
      }
    }
  }

  // They're just the motions of someone who takes every suggestion, until there are no more.
  claim every at in 0..=result.size {
    Clerk(charter, true_minutes(result[..at], secret, charter.threshold)).suggestion()?.group
      == result.get(at)
  }

  threshold = charter.threshold
  var clerk = Clerk(charter, []), motions = List<Coalition>()
  loop {
    invariant clerk == Clerk(charter, true_minutes(motions, secret, threshold))
    invariant every at in 0..motions.size {
      Clerk(charter, true_minutes(motions[..at], secret, threshold)).suggestion()?.group
        == motions[at]
    }

    supporters = clerk.suggestion()?.group else return motions
    clerk.hear(Minute { supporters, passed: passes(secret, threshold, supporters) })
    motions.push(supporters)
  }
}

// Whoever has taken every suggestion so far has put the first of the clerk's own motions.
pub proof fn suggestions_begin_par_motions(charter: Charter, secret: Weights, minutes: [Minute]) {
  require is_drawn_from(secret, charter.brass)
  require every minute in minutes {
    minute.passed == passes(secret, charter.threshold, minute.supporters)
  }

  require every at in 0..minutes.size {
    Clerk(charter, minutes[..at]).suggestion()?.group == minutes[at].supporters
  }

  spec motions = par_motions(charter, secret)
  claim minutes.size <= motions.size
  claim minutes == true_minutes(motions[..minutes.size], secret, charter.threshold)
  claim Clerk(charter, minutes).suggestion()?.group == motions.get(minutes.size)

  if minutes.size > 0 {
    suggestions_begin_par_motions(charter, secret, minutes[..minutes.size - 1])
  }
}
