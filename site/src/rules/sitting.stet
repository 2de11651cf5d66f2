// One evening's play, from the first silly motion to the real bill.
import json { Json }
import ./bill { Fate, Prices }
import ./charter { Charter, is_drawn_from }
import ./clerk { Clerk, Minute, Ruling, could_hold, is_open, is_possible }
import ./coalition { Coalition, Seat, coalition_count }
import ./draft { Draft, Standing }
import ./findings
import ./pace { Openings }
import ./par { par_motions }
import ./puzzle { Level, Number, Puzzle }
import ./voting { Weights, disagreements, passes }

// These are parts, and not modules, so that the puzzle can stay private.
part sitting/advice, sitting/notice, sitting/proceedings, sitting/report

pub type Stage =
  | debating
  | sworn(proposal: Weights)
  | adjourned(proposal: Weights, backers: Coalition)

pub Stage is Json

// A suggestion is known by how many motions came before it, so that asking again is the same favor.
pub type Favor = suggestion(motions_before: Int) | inquiry(Seat)

pub Favor is Json

// The puzzle is private, so that the page knows only what `proceedings` gives out.
pub type Sitting {
  puzzle: Puzzle,
  pub readonly minutes: List<Minute>,
  pub readonly stage: Stage,
  pub readonly favors: List<Favor> = [],
}
  // No motion is put after midnight.
  claim @minutes.size <= @puzzle.level.motions
  // Every result in the minutes is the true one.
  claim every minute in @minutes {
    minute.passed == passes(@puzzle.held, @puzzle.charter.threshold, minute.supporters)
  }
  // No favor is counted twice.
  // allow(slow-guard): An evening has room for only 25 favors.
  claim every later in 0..@favors.size {
    every earlier in 0..later { @favors[earlier] != @favors[later] }
  }
  // Nothing that has been recorded is undone, even by a method that's added later.
  claim every method { @carries_on(old self) }

pub Sitting is Json

// Whether this has the earlier sitting's secret, and all that it had recorded: each minute and
// favor in its place, any oath and any bill. No minute or favor is added after an oath.
pub spec fn Sitting.carries_on(self, earlier: Sitting) -> Bool {
  identical(@puzzle, earlier.puzzle) and match earlier.stage {
    :debating => earlier.minutes.is_prefix_of(@minutes) and earlier.favors.is_prefix_of(@favors)
    :sworn(oath) => @minutes == earlier.minutes
      and @favors == earlier.favors
      and @stage is :sworn(kept) | :adjourned(kept, _)
      and kept == oath
    :adjourned(_, _) =>
      @minutes == earlier.minutes and @favors == earlier.favors and @stage == earlier.stage
  }
}

pub fn Sitting.new(puzzle: Puzzle) -> Sitting {
  claim identical(result.puzzle, puzzle) and result.minutes.is_empty() and result.stage == :debating
  claim result.favors.is_empty()

  Sitting { puzzle, minutes: [], stage: :debating }
}

pub spec fn Sitting.is_as_begun(self) -> Bool { self == Sitting(@puzzle) }

fn Sitting.motions_left(self) -> Int { @puzzle.level.motions - @minutes.size }

// What counts against par.
fn total_spent(minutes: [Minute], favors: [Favor]) -> Int { minutes.size + favors.size }

// Takes a vote and writes it in the minutes. A motion that's already settled costs nothing.
pub fn Sitting.put_motion(edit self, supporters: Coalition) {
  spec known = old @puzzle.charter
  spec is_in_order =
    is_open(supporters, known, old @minutes) and old @stage == :debating and old @motions_left() > 0
  spec true_result = passes(old @puzzle.held, known.threshold, supporters)
  claim if is_in_order {
    @minutes == old @minutes + [Minute { supporters, passed: true_result }]
  }

  claim if not is_in_order { identical(self, old self) }
  claim identical(@puzzle, old @puzzle) and identical(@stage, old @stage)
  claim identical(@favors, old @favors)

  if @stage != :debating or @motions_left() == 0 { return }
  if Clerk(@puzzle.charter, @minutes).ruling(supporters) != :open { return }
  passed = passes(@puzzle.held, @puzzle.charter.threshold, supporters)
  @minutes.push(Minute { supporters, passed })
}

// Counts a favor, unless the clerk has done it already or has nothing to give.
pub fn Sitting.ask(edit self, favor: Favor) {
  spec is_given = old @proceedings().would_count(favor)
  claim @favors == if is_given { old @favors + [favor] } else { old @favors }
  claim identical(@puzzle, old @puzzle) and identical(@minutes, old @minutes)
  claim identical(@stage, old @stage)

  if @stage != :debating or @favors.has(favor) { return }
  clerk = Clerk(@puzzle.charter, @minutes)
  can_help = match favor {
    :suggestion(motions_before) =>
      motions_before == @minutes.size and @motions_left() > 0 and clerk.suggestion() is not none
    :inquiry(seat) => not clerk.ruled_out(seat).is_empty()
  }

  if can_help { @favors.push(favor) }
}

// Proposes the weights, which can be done only once.
pub fn Sitting.swear(edit self, proposal: Weights) {
  claim @stage == if old @stage == :debating { Stage.sworn(proposal) } else { old @stage }
  claim identical(@puzzle, old @puzzle) and identical(@minutes, old @minutes)
  claim identical(@favors, old @favors)

  if @stage == :debating { @stage = :sworn(proposal) }
}

// Puts the real bill to the vote, which can be done only once, after swearing.
pub fn Sitting.put_bill(edit self, backers: Coalition) {
  claim @stage
    == if old @stage is :sworn(sworn) { Stage.adjourned(sworn, backers) } else { old @stage }
  claim identical(@puzzle, old @puzzle) and identical(@minutes, old @minutes)
  claim identical(@favors, old @favors)

  if @stage is :sworn(proposal) { @stage = :adjourned(proposal, backers) }
}
