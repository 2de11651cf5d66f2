// How the oath and the bill are judged, and what the morning paper is told.
part of sitting

fn Sitting.proposal(self) -> Weights? {
  match @stage {
    :debating => none
    :sworn(proposal) | :adjourned(proposal, _) => proposal
  }
}

// The coalitions that the sworn weights get wrong. The weights are correct if there are none.
fn Sitting.misjudged(self) -> List<Coalition> {
  spec threshold = @puzzle.charter.threshold
  claim if @proposal() is some(sworn) {
    result.is_empty() == every group: Coalition {
      passes(sworn, threshold, group) == passes(@puzzle.held, threshold, group)
    }
  }

  // The page counts these and quotes one, so each is listed once, and no other is.
  claim if @stage is :sworn(sworn) | :adjourned(sworn, _) {
    every group: Coalition {
      result.has(group)
        == (passes(sworn, threshold, group) != passes(@puzzle.held, threshold, group))
    }
  }

  claim every at in 1..result.size { result[at - 1] < result[at] }

  proposal = @proposal() else return []
  disagreements(proposal, @puzzle.held, @puzzle.charter.threshold)
}

pub data Report {
  puzzle: Puzzle,
  proposal: Weights,
  misjudged: List<Coalition>,
  backers: Coalition,
  fate: Fate,
  cheapest: Coalition,
  is_on_pace: Bool,
}

// Everything that was secret, once the real bill has been put.
fn Sitting.report(self) -> Report? {
  claim (result is none) == (@stage is not :adjourned(_, _))

  // The bill is judged by the true weights, whatever was sworn.
  claim if @stage is :adjourned(_, bought) {
    result?.fate == bill.fate(@puzzle.held, @puzzle.charter.threshold, @puzzle.prices, bought)
  }

  // The paper prints the real secret, and the oath and the backers as they were recorded.
  claim if result is some(paper) {
    identical(paper.puzzle, @puzzle)
      and @stage == :adjourned(paper.proposal, paper.backers)
      and paper.misjudged == @misjudged()
  }

  // The coalition that it calls the cheapest would have passed the bill, and no cheaper one would.
  claim if result is some(paper) {
    passes(@puzzle.held, @puzzle.charter.threshold, paper.cheapest) and every group: Coalition {
      if passes(@puzzle.held, @puzzle.charter.threshold, group) {
        bill.cost(@puzzle.prices, paper.cheapest) <= bill.cost(@puzzle.prices, group)
      }
    }
  }

  // The pace is for a correct oath, with motions plus favors at most par.
  claim if result is some(paper) {
    paper.is_on_pace == (paper.misjudged.is_empty() and @minutes.size + @favors.size <= @puzzle.par)
  }

  :adjourned(proposal, backers) = @stage else return none
  (held, threshold, prices) = (@puzzle.held, @puzzle.charter.threshold, @puzzle.prices)
  misjudged = @misjudged()
  Report {
    puzzle: @puzzle,
    proposal,
    misjudged,
    backers,
    fate: bill.fate(held, threshold, prices, backers),
    cheapest: bill.cheapest(held, threshold, prices),
    is_on_pace: misjudged.is_empty() and total_spent(@minutes, @favors) <= @puzzle.par,
  }
}
