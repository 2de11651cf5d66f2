// The proof that the clerk and the notebook, who don't know the secret, advise the player truly.
part of sitting

// Nothing that the clerk says is ever false of the real weights.
pub proof fn the_clerk_never_misleads(sitting: Sitting, clerk: Clerk, group: Coalition) {
  require clerk.charter == sitting.puzzle.charter and clerk.minutes == sitting.minutes

  spec held = sitting.puzzle.held
  spec threshold = sitting.puzzle.charter.threshold
  claim if clerk.ruling(group) == :must_pass { passes(held, threshold, group) }
  claim if clerk.ruling(group) == :must_fail { not passes(held, threshold, group) }
  claim if findings.established(clerk) returns found {
    every finding in found { finding.is_true_of(held, threshold) }
  }

  // He never strikes a councilor's true weight.
  claim every seat: Seat { not clerk.ruled_out(seat).has(held[seat]) }

  // The real weights are always among those that the clerk thinks possible.
  prove is_possible(held, clerk.charter, clerk.minutes)
}

// What the notebook says of the player's weights is never false, when it goes by his rulings.
pub proof fn the_notebook_never_misleads(
  sitting: Sitting,
  clerk: Clerk,
  rulings: [Ruling],
  penciled: Draft,
) {
  require clerk.charter == sitting.puzzle.charter and clerk.minutes == sitting.minutes
  require rulings.size == coalition_count
  require every group: Coalition { rulings[group] == clerk.ruling(group) }

  spec held = sitting.puzzle.held
  spec threshold = sitting.puzzle.charter.threshold
  spec standing = penciled.standing(threshold, sitting.minutes, rulings)
  spec is_right = penciled.complete() is some(guessed) and every group: Coalition {
    passes(guessed, threshold, group) == passes(held, threshold, group)
  }

  // Nobody is talked into swearing to wrong weights.
  claim if standing is :certain { is_right }

  // Nobody is talked out of right ones, which are called certain once everything is settled.
  claim if is_right {
    standing == if rulings.has(:open) { Standing.plausible } else { Standing.certain }
  }

  prove is_possible(held, clerk.charter, clerk.minutes)
}

// Taking every suggestion from the start settles everything in exactly par motions. `draw_up`
// claims that the par is as this requires.
pub proof fn suggestions_take_par_motions(sitting: Sitting, clerk: Clerk) {
  spec charter = sitting.puzzle.charter
  spec minutes = sitting.minutes

  require sitting.puzzle.par == par_motions(charter, sitting.puzzle.held).size
  require every at in 0..minutes.size {
    Clerk(charter, minutes[..at]).suggestion()?.group == minutes[at].supporters
  }

  require clerk.charter == charter and clerk.minutes == minutes

  claim minutes.size <= sitting.puzzle.par
  claim (minutes.size == sitting.puzzle.par)
    == every group: Coalition { clerk.ruling(group) != :open }

  par.suggestions_begin_par_motions(charter, sitting.puzzle.held, minutes)
}
