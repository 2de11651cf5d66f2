// One evening's play, from the first silly motion to the real bill.
import json { Json }
import ./bill { Fate, Prices }
import ./charter { Charter, is_drawn_from }
import ./clerk { Clerk, Minute, Ruling, could_hold, is_open, is_possible }
import ./coalition { Coalition, Seat, coalition_count }
import ./draft { Draft, Standing }
import ./findings
import ./pace { Openings }
import ./par { methodical_motions }
import ./puzzle { Level, Number, Puzzle }
import ./voting { Weights, disagreements, passes }

pub type Stage =
  | debating
  | sworn(proposal: Weights)
  | adjourned(proposal: Weights, backers: Coalition)

pub Stage is Json

// A suggestion is known by how many motions came before it, so that asking again is the same favor.
pub type Favor = suggestion(motions_before: Int) | inquiry(Seat)

pub Favor is Json

// The puzzle is private, so that the page knows only what `proceedings` gives out.
pub type Sitting {
  puzzle: Puzzle,
  pub readonly minutes: List<Minute>,
  pub readonly stage: Stage,
  pub readonly favors: List<Favor> = [],
}
  // No motion is put after midnight.
  claim @minutes.size <= @puzzle.level.motions
  // Every result in the minutes is the true one.
  claim every minute in @minutes {
    minute.passed == passes(@puzzle.held, @puzzle.charter.threshold, minute.supporters)
  }
  // No favor is counted twice.
  // allow(slow-guard): An evening has room for only 25 favors.
  claim every later in 0..@favors.size {
    every earlier in 0..later { @favors[earlier] != @favors[later] }
  }
  // Nothing that has been recorded is undone, even by a method that's added later.
  claim every method { @carries_on(old self) }

pub Sitting is Json

// Whether this has the earlier sitting's secret, and all that it had recorded: each minute and
// favor in its place, any oath and any bill. No minute or favor is added after an oath.
pub spec fn Sitting.carries_on(self, earlier: Sitting) -> Bool {
  identical(@puzzle, earlier.puzzle) and match earlier.stage {
    :debating => earlier.minutes.is_prefix_of(@minutes) and earlier.favors.is_prefix_of(@favors)
    :sworn(oath) => @minutes == earlier.minutes
      and @favors == earlier.favors
      and @stage is :sworn(kept) | :adjourned(kept, _)
      and kept == oath
    :adjourned(_, _) =>
      @minutes == earlier.minutes and @favors == earlier.favors and @stage == earlier.stage
  }
}

pub fn Sitting.new(puzzle: Puzzle) -> Sitting {
  claim identical(result.puzzle, puzzle) and result.minutes.is_empty() and result.stage == :debating
  claim result.favors.is_empty()

  Sitting { puzzle, minutes: [], stage: :debating }
}

pub spec fn Sitting.is_as_begun(self) -> Bool { self == Sitting(@puzzle) }

fn Sitting.motions_left(self) -> Int { @puzzle.level.motions - @minutes.size }

// What counts against par.
fn total_spent(minutes: [Minute], favors: [Favor]) -> Int { minutes.size + favors.size }

// Takes a vote and writes it in the minutes. A motion that's already settled costs nothing.
pub fn Sitting.put_motion(edit self, supporters: Coalition) {
  spec known = old @puzzle.charter
  spec is_in_order =
    is_open(supporters, known, old @minutes) and old @stage == :debating and old @motions_left() > 0
  spec true_result = passes(old @puzzle.held, known.threshold, supporters)
  claim if is_in_order {
    @minutes == old @minutes + [Minute { supporters, passed: true_result }]
  }

  claim if not is_in_order { identical(self, old self) }
  claim identical(@puzzle, old @puzzle) and identical(@stage, old @stage)
  claim identical(@favors, old @favors)

  if @stage != :debating or @motions_left() == 0 { return }
  if Clerk(@puzzle.charter, @minutes).ruling(supporters) != :open { return }
  passed = passes(@puzzle.held, @puzzle.charter.threshold, supporters)
  @minutes.push(Minute { supporters, passed })
}

// Counts a favor, unless the clerk has done it already or has nothing to give.
pub fn Sitting.ask(edit self, favor: Favor) {
  spec is_given = old @proceedings().would_count(favor)
  claim @favors == if is_given { old @favors + [favor] } else { old @favors }
  claim identical(@puzzle, old @puzzle) and identical(@minutes, old @minutes)
  claim identical(@stage, old @stage)

  if @stage != :debating or @favors.has(favor) { return }
  advisor = Clerk(@puzzle.charter, @minutes)
  can_help = match favor {
    :suggestion(motions_before) =>
      motions_before == @minutes.size and @motions_left() > 0 and advisor.suggestion() is not none
    :inquiry(seat) => not advisor.ruled_out(seat).is_empty()
  }

  if can_help { @favors.push(favor) }
}

// Proposes the weights, which can be done only once.
pub fn Sitting.swear(edit self, proposal: Weights) {
  claim @stage == if old @stage == :debating { Stage.sworn(proposal) } else { old @stage }
  claim identical(@puzzle, old @puzzle) and identical(@minutes, old @minutes)
  claim identical(@favors, old @favors)

  if @stage == :debating { @stage = :sworn(proposal) }
}

// Puts the real bill to the vote, which can be done only once, after swearing.
pub fn Sitting.put_bill(edit self, backers: Coalition) {
  claim @stage
    == if old @stage is :sworn(sworn) { Stage.adjourned(sworn, backers) } else { old @stage }
  claim identical(@puzzle, old @puzzle) and identical(@minutes, old @minutes)
  claim identical(@favors, old @favors)

  if @stage is :sworn(proposal) { @stage = :adjourned(proposal, backers) }
}

fn Sitting.proposal(self) -> Weights? {
  match @stage {
    :debating => none
    :sworn(proposal) | :adjourned(proposal, _) => proposal
  }
}

// The coalitions that the sworn weights get wrong. The weights are correct if there are none.
fn Sitting.misjudged(self) -> List<Coalition> {
  spec threshold = @puzzle.charter.threshold
  claim if @proposal() is some(sworn) {
    result.is_empty() == every group: Coalition {
      passes(sworn, threshold, group) == passes(@puzzle.held, threshold, group)
    }
  }

  // The page counts these and quotes one, so each is listed once, and no other is.
  claim if @stage is :sworn(sworn) | :adjourned(sworn, _) {
    every group: Coalition {
      result.has(group)
        == (passes(sworn, threshold, group) != passes(@puzzle.held, threshold, group))
    }
  }

  claim every at in 1..result.size { result[at - 1] < result[at] }

  proposal = @proposal() else return []
  disagreements(proposal, @puzzle.held, @puzzle.charter.threshold)
}

pub data Report {
  puzzle: Puzzle,
  proposal: Weights,
  misjudged: List<Coalition>,
  backers: Coalition,
  fate: Fate,
  cheapest: Coalition,
  is_on_pace: Bool,
}

// Everything that was secret, once the real bill has been put.
fn Sitting.report(self) -> Report? {
  claim (result is none) == (@stage is not :adjourned(_, _))

  // The bill is judged by the true weights, whatever was sworn.
  claim if @stage is :adjourned(_, bought) {
    result?.fate == bill.fate(@puzzle.held, @puzzle.charter.threshold, @puzzle.prices, bought)
  }

  // The paper prints the real secret, and the oath and the backers as they were recorded.
  claim if result is some(paper) {
    identical(paper.puzzle, @puzzle)
      and @stage == :adjourned(paper.proposal, paper.backers)
      and paper.misjudged == @misjudged()
  }

  // The coalition that it calls the cheapest would have passed the bill, and no cheaper one would.
  claim if result is some(paper) {
    passes(@puzzle.held, @puzzle.charter.threshold, paper.cheapest) and every group: Coalition {
      if passes(@puzzle.held, @puzzle.charter.threshold, group) {
        bill.cost(@puzzle.prices, paper.cheapest) <= bill.cost(@puzzle.prices, group)
      }
    }
  }

  // The pace is for a correct oath, with motions plus favors at most par.
  claim if result is some(paper) {
    paper.is_on_pace == (paper.misjudged.is_empty() and @minutes.size + @favors.size <= @puzzle.par)
  }

  :adjourned(proposal, backers) = @stage else return none
  (held, threshold, prices) = (@puzzle.held, @puzzle.charter.threshold, @puzzle.prices)
  misjudged = @misjudged()
  Report {
    puzzle: @puzzle,
    proposal,
    misjudged,
    backers,
    fate: bill.fate(held, threshold, prices, backers),
    cheapest: bill.cheapest(held, threshold, prices),
    is_on_pace: misjudged.is_empty() and total_spent(@minutes, @favors) <= @puzzle.par,
  }
}

// All that the page is told about a sitting. `mistakes` is how many coalitions the oath got wrong.
pub data Proceedings {
  level: Level,
  number: Number,
  charter: Charter,
  minutes: List<Minute>,
  favors: List<Favor>,
  motions_left: Int,
  stage: Stage,
  prices: Prices?,
  mistakes: Int?,
  report: Report?,
}

pub fn Proceedings.spent(self) -> Int { total_spent(@minutes, @favors) }

// Whether to tell the player that they've spent too much. Comparing with the real par would give
// some of the secret away, so this waits until it's so whoever holds the weights.
pub fn Proceedings.is_pace_out_of_reach(self, openings: Openings) -> Bool {
  require openings.charter == @charter
  spec total = @minutes.size + @favors.size
  claim if result {
    @stage == :debating
      and (total >= @level.motions or pace.is_over_every_par(total, @charter, @minutes))
  } else {
    @stage != :debating
      or (total < @level.motions and pace.is_within_some_par(total, @charter, @minutes))
  }

  if @stage != :debating { return false }

  // No puzzle is drawn up whose par is as many as the level's motions.
  @spent() >= @level.motions or not openings.par_could_cover(@spent(), @minutes)
}

// Whether asking for this would be a new favor, and one that tells the player something.
pub spec fn Proceedings.would_count(self, favor: Favor) -> Bool {
  @stage == :debating and not @favors.has(favor) and match favor {
    :suggestion(motions_before) => motions_before == @minutes.size
      and @motions_left > 0
      and any group: Coalition { is_open(group, @charter, @minutes) }
    :inquiry(seat) => any votes in @charter.brass {
      not could_hold(seat, votes, @charter, @minutes)
    }
  }
}

// Nothing else tells of the puzzle, so that the two lemmas below cover any field that's added.
pub fn Sitting.proceedings(self) -> Proceedings {
  claim result.level == @puzzle.level and result.number == @puzzle.number
  claim result.charter == @puzzle.charter and result.minutes == @minutes and result.stage == @stage
  claim result.motions_left + @minutes.size == @puzzle.level.motions
  claim result.favors == @favors and result.report == @report()

  // A price says a lot about a weight, so the prices wait for the oath.
  claim if @stage == :debating {
    result.prices is none and result.mistakes is none
  } else {
    result.prices == @puzzle.prices and result.mistakes == @misjudged().size
  }

  is_sworn = @stage != :debating
  Proceedings {
    level: @puzzle.level,
    number: @puzzle.number,
    charter: @puzzle.charter,
    minutes: @minutes,
    favors: @favors,
    motions_left: @motions_left(),
    stage: @stage,
    prices: if is_sworn { @puzzle.prices } else { none },
    mistakes: if is_sworn { @misjudged().size } else { none },
    report: @report(),
  }
}

// Such sittings may differ in who holds which weight, in the prices and in the par.
spec fn have_same_history(one: Sitting, other: Sitting) -> Bool {
  one.puzzle.level == other.puzzle.level
    and one.puzzle.number == other.puzzle.number
    and one.puzzle.charter == other.puzzle.charter
    and one.minutes == other.minutes
    and one.favors == other.favors
    and one.stage == other.stage
}

// Before the oath, the page learns nothing about the secret but the charter and the minutes.
pub proof fn the_debate_keeps_the_secret(one: Sitting, other: Sitting) {
  require have_same_history(one, other) and one.stage == :debating
  claim one.proceedings() == other.proceedings()
}

// The oath adds only the prices and the number of mistakes, and not which coalitions those were.
pub proof fn the_oath_keeps_the_secret(one: Sitting, other: Sitting) {
  require have_same_history(one, other) and one.stage is :sworn(_)
  require one.puzzle.prices == other.puzzle.prices
  claim if one.misjudged().size == other.misjudged().size {
    one.proceedings() == other.proceedings()
  }
}

// Nothing that the clerk says is ever false of the real weights.
pub proof fn the_clerk_never_misleads(sitting: Sitting, advisor: Clerk, group: Coalition) {
  require advisor.charter == sitting.puzzle.charter and advisor.minutes == sitting.minutes

  spec held = sitting.puzzle.held
  spec threshold = sitting.puzzle.charter.threshold
  claim if advisor.ruling(group) == :must_pass { passes(held, threshold, group) }
  claim if advisor.ruling(group) == :must_fail { not passes(held, threshold, group) }
  claim if findings.established(advisor) returns found {
    every finding in found { finding.is_true_of(held, threshold) }
  }

  // He never strikes a councilor's true weight.
  claim every seat: Seat { not advisor.ruled_out(seat).has(held[seat]) }

  // The real weights are always among those that the clerk thinks possible.
  prove is_possible(held, advisor.charter, advisor.minutes)
}

// Taking every suggestion from the start settles everything in exactly par motions. `draw_up`
// claims that the par is as this requires.
pub proof fn suggestions_take_par_motions(sitting: Sitting, advisor: Clerk) {
  spec charter = sitting.puzzle.charter
  spec minutes = sitting.minutes

  require sitting.puzzle.par == methodical_motions(charter, sitting.puzzle.held).size
  require every at in 0..minutes.size {
    Clerk(charter, minutes[..at]).suggestion()?.group == minutes[at].supporters
  }

  require advisor.charter == charter and advisor.minutes == minutes

  claim minutes.size <= sitting.puzzle.par
  claim (minutes.size == sitting.puzzle.par)
    == every group: Coalition { advisor.ruling(group) != :open }

  par.suggestions_are_methodical(charter, sitting.puzzle.held, minutes)
}

// `draw_up` claims that the par is as this says.
spec fn Sitting.has_true_par(self) -> Bool {
  @puzzle.par == methodical_motions(@puzzle.charter, @puzzle.held).size < @puzzle.level.motions
}

// Nobody is told to give up on a pace that they could still win, whatever they go on to do.
pub proof fn the_notice_is_never_early(sitting: Sitting, later: Sitting, openings: Openings) {
  require sitting.has_true_par() and openings.charter == sitting.puzzle.charter
  require later.carries_on(sitting)
  require sitting.proceedings().is_pace_out_of_reach(openings)

  claim sitting.minutes.size + sitting.favors.size > sitting.puzzle.par
  claim if later.report() is some(paper) { not paper.is_on_pace }

  // The real weights always fit, so the real par is among those that the notice goes by.
  prove is_possible(sitting.puzzle.held, sitting.puzzle.charter, sitting.minutes)
}

pub proof fn the_notice_stays_until_the_oath(sitting: Sitting, later: Sitting, openings: Openings) {
  require openings.charter == sitting.puzzle.charter and later.carries_on(sitting)
  require sitting.proceedings().is_pace_out_of_reach(openings)

  // Like the other claims about par, this supposes that the methodical player always finishes.
  spec charter = sitting.puzzle.charter
  claim if every held: Weights {
    if is_drawn_from(held, charter.brass) { methodical_motions(charter, held) returns _ }
  } {
    later.proceedings().is_pace_out_of_reach(openings) == (later.stage == :debating)
  }

  // The minutes only ever rule arrangements out.
  prove every held: Weights {
    if is_possible(held, charter, later.minutes) { is_possible(held, charter, sitting.minutes) }
  }
}

// Nor is anything that the notebook says of the player's weights, when it goes by his rulings.
pub proof fn the_notebook_never_misleads(
  sitting: Sitting,
  advisor: Clerk,
  rulings: [Ruling],
  penciled: Draft,
) {
  require advisor.charter == sitting.puzzle.charter and advisor.minutes == sitting.minutes
  require rulings.size == coalition_count
  require every group: Coalition { rulings[group] == advisor.ruling(group) }

  spec held = sitting.puzzle.held
  spec threshold = sitting.puzzle.charter.threshold
  spec standing = penciled.standing(threshold, sitting.minutes, rulings)
  spec is_right = penciled.complete() is some(guessed) and every group: Coalition {
    passes(guessed, threshold, group) == passes(held, threshold, group)
  }

  // Nobody is talked into swearing to wrong weights.
  claim if standing is :certain { is_right }

  // Nobody is talked out of right ones, which are called certain once everything is settled.
  claim if is_right {
    standing == if rulings.has(:open) { Standing.plausible } else { Standing.certain }
  }

  prove is_possible(held, advisor.charter, advisor.minutes)
}
