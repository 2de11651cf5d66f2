// How large the par could be. The real par depends on who holds which weight, so this goes by every
// arrangement that fits, and follows the methodical player down each way that his evening could go.
import ./charter { Charter, is_drawn_from }
import ./clerk { Clerk, Minute, fits, is_possible }
import ./coalition { Coalition }
import ./par { methodical_motions }
import ./voting { Weights }

// Each of these costs a pass over all the arrangements, and halves the work that's left for a move.
const opening_motions = 3

// Whether this is more than the par of every arrangement that fits the minutes.
pub spec fn is_over_every_par(spent: Int, charter: Charter, minutes: [Minute]) -> Bool {
  every held: Weights {
    if is_possible(held, charter, minutes) { methodical_motions(charter, held).size < spent }
  }
}

// The opposite, which is said apart because the methodical player isn't proved ever to finish.
pub spec fn is_within_some_par(spent: Int, charter: Charter, minutes: [Minute]) -> Bool {
  any held: Weights {
    is_possible(held, charter, minutes) and is_within_par(spent, charter, held)
  }
}

spec fn is_within_par(spent: Int, charter: Charter, held: Weights) -> Bool {
  if is_drawn_from(held, charter.brass) and methodical_motions(charter, held) returns motions {
    spent <= motions.size
  }
}

// Whether each motion that he has heard was the one that he'd have suggested.
spec fn is_methodical(advisor: Clerk) -> Bool {
  every at in 0..advisor.minutes.size {
    Clerk(advisor.charter, advisor.minutes[..at]).suggestion()?.group
      == advisor.minutes[at].supporters
  }
}

// Each thing that the methodical player could know after his first few motions. Those are the slow
// ones to choose, so the page works them out once for a charter.
pub type Openings { pub readonly charter: Charter, branches: List<Clerk> }
  claim every branch in @branches { branch.charter == @charter and is_methodical(branch) }
  claim every held: Weights {
    if is_possible(held, @charter, []) {
      any branch in @branches { branch.possible.has(held) }
    }
  }

pub fn Openings.new(charter: Charter) -> Openings {
  claim result.charter == charter

  Openings { charter, branches: branch_out(Clerk(charter, []), opening_motions) }
}

pub fn Openings.par_could_cover(self, spent: Int, minutes: [Minute]) -> Bool {
  claim if result {
    is_within_some_par(spent, @charter, minutes)
  } else {
    is_over_every_par(spent, @charter, minutes)
  }

  @branches.any(branch => could_last(branch, spent, minutes))
}

fn branch_out(methodical: Clerk, motions: Size) -> List<Clerk> {
  proved require is_methodical(methodical)
  claim every branch in result {
    branch.charter == methodical.charter and is_methodical(branch)
  }

  claim every held in methodical.possible {
    any branch in result { branch.possible.has(held) }
  }

  if motions == 0 { return [methodical] }
  group = methodical.suggestion()?.group else return [methodical]
  branch_out(supposing(methodical, group, true), motions - 1)
    + branch_out(supposing(methodical, group, false), motions - 1)
}

// Whether his evening could go on from here to `motions` in all, with weights that fit the player's
// minutes as well as his own.
fn could_last(methodical: Clerk, motions: Int, minutes: [Minute]) -> Bool {
  proved require is_methodical(methodical)
  spec charter = methodical.charter
  claim if result {
    any held in methodical.possible {
      is_possible(held, charter, minutes) and is_within_par(motions, charter, held)
    }
  } else {
    every held in methodical.possible {
      if is_possible(held, charter, minutes) { methodical_motions(charter, held).size < motions }
    }
  }

  // His evening has lasted this long, and goes on just if he has a suggestion.
  prove every held in methodical.possible {
    whole = methodical_motions(methodical.charter, held).size
    methodical.minutes.size <= whole
      and (methodical.suggestion() is none) == (methodical.minutes.size == whole)
  } by {
    par.suggestions_are_methodical(methodical.charter, held, methodical.minutes)
  }

  threshold = methodical.charter.threshold
  if not methodical.possible.any(held => fits(held, threshold, minutes)) { return false }
  if methodical.minutes.size >= motions { return true }
  group = methodical.suggestion()?.group else return false
  could_last(supposing(methodical, group, true), motions, minutes)
    or could_last(supposing(methodical, group, false), motions, minutes)
}

fn supposing(advisor: Clerk, supporters: Coalition, passed: Bool) -> Clerk {
  var told = copy advisor
  told.hear(Minute { supporters, passed })
  told
}
