// The notice that the pace is out of reach, and the proof that it can be trusted.
part of sitting

// Whether to tell the player that they've spent too much. Comparing with the real par would give
// some of the secret away, so this waits until it's so whoever holds the weights.
pub fn Proceedings.is_pace_out_of_reach(self, openings: Openings) -> Bool {
  require openings.charter == @charter
  spec total = @minutes.size + @favors.size
  claim if result {
    @stage == :debating
      and (total >= @level.motions or pace.is_over_every_par(total, @charter, @minutes))
  } else {
    @stage != :debating
      or (total < @level.motions and pace.is_within_some_par(total, @charter, @minutes))
  }

  if @stage != :debating { return false }

  // No puzzle is drawn up whose par is as many as the level's motions.
  @spent() >= @level.motions or not openings.par_could_cover(@spent(), @minutes)
}

// `draw_up` claims that the par is as this says.
spec fn Sitting.has_true_par(self) -> Bool {
  @puzzle.par == par_motions(@puzzle.charter, @puzzle.held).size < @puzzle.level.motions
}

// Nobody is told to give up on a pace that they could still win, whatever they go on to do.
pub proof fn the_notice_is_never_early(sitting: Sitting, later: Sitting, openings: Openings) {
  require sitting.has_true_par() and openings.charter == sitting.puzzle.charter
  require later.carries_on(sitting)
  require sitting.proceedings().is_pace_out_of_reach(openings)

  claim sitting.minutes.size + sitting.favors.size > sitting.puzzle.par
  claim if later.report() is some(paper) { not paper.is_on_pace }

  // The real weights always fit, so the real par is among those that the notice goes by.
  prove is_possible(sitting.puzzle.held, sitting.puzzle.charter, sitting.minutes)
}

pub proof fn the_notice_stays_until_the_oath(sitting: Sitting, later: Sitting, openings: Openings) {
  require openings.charter == sitting.puzzle.charter and later.carries_on(sitting)
  require sitting.proceedings().is_pace_out_of_reach(openings)

  // Like the other claims about par, this supposes that the clerk's evening always ends.
  spec charter = sitting.puzzle.charter
  claim if every held: Weights {
    if is_drawn_from(held, charter.brass) { par_motions(charter, held) returns _ }
  } {
    later.proceedings().is_pace_out_of_reach(openings) == (later.stage == :debating)
  }

  // The minutes only ever rule arrangements out.
  prove every held: Weights {
    if is_possible(held, charter, later.minutes) { is_possible(held, charter, sitting.minutes) }
  }
}
