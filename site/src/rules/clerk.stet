// The clerk's reasoning. He is given only the charter and the minutes, so whatever he says, the
// player could have worked out too.
import json { Json }
import ./charter { Charter, is_drawn_from }
import ./coalition { Coalition, Seat, coalition_count, coalitions, is_within }
import ./odds { Odds, Suggestion, closest_call, odds_of }
import ./voting { Weight, Weights, passes, support_never_hurts, tally }

// One line of the minutes.
pub data Minute { supporters: Coalition, passed: Bool }
pub Minute is Json

pub type Ruling = open | must_pass | must_fail

pub fn fits(held: Weights, threshold: Int, minutes: [Minute]) -> Bool {
  minutes.all(minute => passes(held, threshold, minute.supporters) == minute.passed)
}

// Whether the councilors could hold these weights, for all that anyone has seen.
pub spec fn is_possible(held: Weights, charter: Charter, minutes: [Minute]) -> Bool {
  is_drawn_from(held, charter.brass) and every minute in minutes {
    passes(held, charter.threshold, minute.supporters) == minute.passed
  }
}

pub type Clerk {
  pub readonly charter: Charter,
  pub readonly minutes: List<Minute>,
  pub readonly possible: List<Weights>,
}
  claim every held: Weights { @possible.has(held) == is_possible(held, @charter, @minutes) }
  // So his counts, too, depend only on the charter and the minutes.
  claim @possible
    == @charter.arrangements().filter(held => fits(held, @charter.threshold, @minutes))

pub fn Clerk.new(charter: Charter, minutes: [Minute]) -> Clerk {
  possible = charter.arrangements().filter(held => fits(held, charter.threshold, minutes))
  Clerk { charter, minutes, possible }
}

// This is quicker than starting again from the charter.
pub fn Clerk.hear(edit self, minute: Minute) {
  claim @charter == old @charter and @minutes == old @minutes + [minute]

  threshold = @charter.threshold
  @possible.retain(held => passes(held, threshold, minute.supporters) == minute.passed)
  @minutes.push(minute)
  proof one_more_minute(@charter.arrangements(), threshold, @minutes)
}

// Sifting by all the minutes is the same as sifting by the earlier ones and then by the last.
proof fn one_more_minute(all: [Weights], threshold: Int, minutes: [Minute]) {
  require not minutes.is_empty()

  spec earlier = minutes[..minutes.size - 1]
  spec latest = minutes[minutes.size - 1]
  claim all.filter(held => fits(held, threshold, minutes))
    == all
      .filter(held => fits(held, threshold, earlier))
      .filter(held => passes(held, threshold, latest.supporters) == latest.passed)

  if all.size > 0 { one_more_minute(all[..all.size - 1], threshold, minutes) }
}

// Whether a motion with these supporters could still have this result.
spec fn could_end(passed: Bool, group: Coalition, charter: Charter, minutes: [Minute]) -> Bool {
  any held: Weights {
    is_possible(held, charter, minutes) and passes(held, charter.threshold, group) == passed
  }
}

// A motion is open just when it could still go either way.
pub spec fn is_open(group: Coalition, charter: Charter, minutes: [Minute]) -> Bool {
  could_end(true, group, charter, minutes) and could_end(false, group, charter, minutes)
}

pub fn Clerk.ruling(self, group: Coalition) -> Ruling {
  claim (result == :open) == is_open(group, @charter, @minutes)
  claim if result == :must_pass { not could_end(false, group, @charter, @minutes) }
  claim if result == :must_fail { not could_end(true, group, @charter, @minutes) }

  threshold = @charter.threshold
  if not @possible.any(held => passes(held, threshold, group)) { return :must_fail }
  if @possible.all(held => passes(held, threshold, group)) { :must_pass } else { :open }
}

// The ruling on each coalition, in order.
pub fn Clerk.rulings(self) -> List<Ruling> {
  claim result.size == coalition_count
  claim every group: Coalition { result[group] == @ruling(group) }

  List.filled_by(coalition_count, group => @ruling(group))
}

pub fn Clerk.odds(self, group: Coalition) -> Odds { odds_of(@possible, @charter.threshold, group) }

// The open motion that's nearest to a toss-up.
pub fn Clerk.suggestion(self) -> Suggestion? {
  claim (result is none) == every group: Coalition { @ruling(group) != :open }
  claim if result is some(best) {
    @ruling(best.group) == :open and best.odds == @odds(best.group)
  }

  // No group is more even, and a tie goes to the smaller number, which leaves out the later seats.
  claim if result is some(best) {
    every group: Coalition {
      rival = @odds(group).minority()
      rival < best.odds.minority() or (rival == best.odds.minority() and best.group <= group)
    }
  }

  closest_call(@possible, @charter.threshold)
}

pub spec fn could_hold(seat: Seat, votes: Weight, charter: Charter, minutes: [Minute]) -> Bool {
  any held: Weights { is_possible(held, charter, minutes) and held[seat] == votes }
}

// The charter's weights that this councilor holds in no arrangement that fits.
pub fn Clerk.ruled_out(self, seat: Seat) -> List<Weight> {
  claim every votes: Weight {
    result.has(votes)
      == (@charter.brass.has(votes) and not could_hold(seat, votes, @charter, @minutes))
  }

  @charter.brass.filter(votes => not @possible.any(held => held[seat] == votes))
}

// The first open coalition after this one, starting again from the first if need be.
pub fn next_open(rulings: [Ruling], after: Coalition) -> Coalition? {
  require rulings.size == coalition_count
  claim (result is none) == every group: Coalition { rulings[group] != :open }
  claim if result is some(next) { rulings[next] == :open }

  open = coalitions.filter(group => rulings[group] == :open)
  open.first_where(group => group > after) else open.first()
}

// The player is never left to spend time on the obvious: adding supporters to a motion that passed,
// or dropping some from one that failed.
pub proof fn the_obvious_is_settled(clerk: Clerk, minute: Minute, group: Coalition) {
  require clerk.minutes.has(minute)
  require if minute.passed {
    is_within(minute.supporters, group)
  } else {
    is_within(group, minute.supporters)
  }

  claim clerk.ruling(group) != :open

  // Whoever holds the weights, the larger of the two groups has at least as many votes.
  (part, whole) = if minute.passed {
    (minute.supporters, group)
  } else {
    (group, minute.supporters)
  }

  prove every held: Weights { tally(held, part) <= tally(held, whole) } by {
    support_never_hurts(held, part, whole)
  }
}
