// How large the par could be. The real par depends on who holds which weight, so this goes by every
// arrangement that fits, and follows the methodical player down each way that his evening could go.
import ./charter { Charter }
import ./clerk { Clerk, Minute, fits }
import ./coalition { Coalition }

// Each of these costs a pass over all the arrangements, and halves the work that's left for a move.
const opening_motions = 3

// Each thing that the methodical player could know after his first few motions. Those are the slow
// ones to choose, so the page works them out once for a charter.
pub type Openings { pub readonly charter: Charter, branches: List<Clerk> }

pub fn Openings.new(charter: Charter) -> Openings {
  Openings { charter, branches: branch_out(Clerk(charter, []), opening_motions) }
}

// Whether some arrangement that fits the minutes has a par of at least `spent`.
pub fn Openings.par_could_cover(self, spent: Int, minutes: [Minute]) -> Bool {
  @branches.any(branch => could_last(branch, spent, minutes))
}

fn branch_out(methodical: Clerk, motions: Size) -> List<Clerk> {
  if motions == 0 { return [methodical] }
  group = methodical.suggestion()?.group else return [methodical]
  branch_out(supposing(methodical, group, true), motions - 1)
    + branch_out(supposing(methodical, group, false), motions - 1)
}

// Whether his evening could go on from here to `motions` in all, with weights that fit the player's
// minutes as well as his own.
fn could_last(methodical: Clerk, motions: Int, minutes: [Minute]) -> Bool {
  threshold = methodical.charter.threshold
  if not methodical.possible.any(held => fits(held, threshold, minutes)) { return false }
  if methodical.minutes.size >= motions { return true }
  group = methodical.suggestion()?.group else return false
  could_last(supposing(methodical, group, true), motions, minutes)
    or could_last(supposing(methodical, group, false), motions, minutes)
}

fn supposing(advisor: Clerk, supporters: Coalition, passed: Bool) -> Clerk {
  var told = copy advisor
  told.hear(Minute { supporters, passed })
  told
}
