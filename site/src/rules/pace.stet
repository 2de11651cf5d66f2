// How large the par could be. The real par depends on who holds which weight, so this goes by every
// arrangement that fits, and follows the clerk down each way that his evening could go.
import ./charter { Charter, is_drawn_from }
import ./clerk { Clerk, Minute, fits, is_possible }
import ./coalition { Coalition }
import ./par { par_motions }
import ./voting { Weights }

// Each of these costs a pass over all the arrangements, and halves the work that's left for a move.
const opening_motions = 3

// Whether this is more than the par of every arrangement that fits the minutes.
pub spec fn is_over_every_par(spent: Int, charter: Charter, minutes: [Minute]) -> Bool {
  every held: Weights {
    if is_possible(held, charter, minutes) { par_motions(charter, held).size < spent }
  }
}

// The opposite, which is said apart because the clerk's evening isn't proved ever to end.
pub spec fn is_within_some_par(spent: Int, charter: Charter, minutes: [Minute]) -> Bool {
  any held: Weights {
    is_possible(held, charter, minutes) and is_within_par(spent, charter, held)
  }
}

spec fn is_within_par(spent: Int, charter: Charter, held: Weights) -> Bool {
  if is_drawn_from(held, charter.brass) and par_motions(charter, held) returns motions {
    spent <= motions.size
  }
}

// Whether each motion that he has heard was the one that he'd have suggested.
spec fn has_taken_every_suggestion(clerk: Clerk) -> Bool {
  every at in 0..clerk.minutes.size {
    Clerk(clerk.charter, clerk.minutes[..at]).suggestion()?.group == clerk.minutes[at].supporters
  }
}

// Each thing that the clerk could know after his first few motions. Those are the slow ones to
// choose, so the page works them out once for a charter.
pub type Openings { pub readonly charter: Charter, branches: List<Clerk> }
  claim every branch in @branches {
    branch.charter == @charter and has_taken_every_suggestion(branch)
  }
  claim every held: Weights {
    if is_possible(held, @charter, []) {
      any branch in @branches { branch.possible.has(held) }
    }
  }

pub fn Openings.new(charter: Charter) -> Openings {
  claim result.charter == charter

  Openings { charter, branches: branch_out(Clerk(charter, []), opening_motions) }
}

pub fn Openings.par_could_cover(self, spent: Int, minutes: [Minute]) -> Bool {
  claim if result {
    is_within_some_par(spent, @charter, minutes)
  } else {
    is_over_every_par(spent, @charter, minutes)
  }

  @branches.any(branch => could_last(branch, spent, minutes))
}

fn branch_out(clerk: Clerk, motions: Size) -> List<Clerk> {
  proved require has_taken_every_suggestion(clerk)
  claim every branch in result {
    branch.charter == clerk.charter and has_taken_every_suggestion(branch)
  }

  claim every held in clerk.possible {
    any branch in result { branch.possible.has(held) }
  }

  if motions == 0 { return [clerk] }
  group = clerk.suggestion()?.group else return [clerk]
  branch_out(supposing(clerk, group, true), motions - 1)
    + branch_out(supposing(clerk, group, false), motions - 1)
}

// Whether his evening could go on from here to `motions` in all, with weights that fit the player's
// minutes as well as his own.
fn could_last(clerk: Clerk, motions: Int, minutes: [Minute]) -> Bool {
  proved require has_taken_every_suggestion(clerk)
  spec charter = clerk.charter
  claim if result {
    any held in clerk.possible {
      is_possible(held, charter, minutes) and is_within_par(motions, charter, held)
    }
  } else {
    every held in clerk.possible {
      if is_possible(held, charter, minutes) { par_motions(charter, held).size < motions }
    }
  }

  // His evening has lasted this long, and goes on just if he has a suggestion.
  prove every held in clerk.possible {
    whole = par_motions(clerk.charter, held).size
    clerk.minutes.size <= whole and (clerk.suggestion() is none) == (clerk.minutes.size == whole)
  } by {
    par.suggestions_begin_par_motions(clerk.charter, held, clerk.minutes)
  }

  threshold = clerk.charter.threshold
  if not clerk.possible.any(held => fits(held, threshold, minutes)) { return false }
  if clerk.minutes.size >= motions { return true }
  group = clerk.suggestion()?.group else return false
  could_last(supposing(clerk, group, true), motions, minutes)
    or could_last(supposing(clerk, group, false), motions, minutes)
}

fn supposing(clerk: Clerk, supporters: Coalition, passed: Bool) -> Clerk {
  var told = copy clerk
  told.hear(Minute { supporters, passed })
  told
}
