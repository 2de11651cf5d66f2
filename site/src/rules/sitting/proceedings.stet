// What the page is told of a sitting, and the proof that it keeps the secret.
part of sitting

// All that the page is told about a sitting. `mistakes` is how many coalitions the oath got wrong.
pub data Proceedings {
  level: Level,
  number: Number,
  charter: Charter,
  minutes: List<Minute>,
  favors: List<Favor>,
  motions_left: Int,
  stage: Stage,
  prices: Prices?,
  mistakes: Int?,
  report: Report?,
}

pub fn Proceedings.spent(self) -> Int { total_spent(@minutes, @favors) }

// Whether asking for this would be a new favor, and one that tells the player something.
pub spec fn Proceedings.would_count(self, favor: Favor) -> Bool {
  @stage == :debating and not @favors.has(favor) and match favor {
    :suggestion(motions_before) => motions_before == @minutes.size
      and @motions_left > 0
      and any group: Coalition { is_open(group, @charter, @minutes) }
    :inquiry(seat) => any votes in @charter.brass {
      not could_hold(seat, votes, @charter, @minutes)
    }
  }
}

// Nothing else tells of the puzzle, so that the two lemmas below cover any field that's added.
pub fn Sitting.proceedings(self) -> Proceedings {
  claim result.level == @puzzle.level and result.number == @puzzle.number
  claim result.charter == @puzzle.charter and result.minutes == @minutes and result.stage == @stage
  claim result.motions_left + @minutes.size == @puzzle.level.motions
  claim result.favors == @favors and result.report == @report()

  // A price says a lot about a weight, so the prices wait for the oath.
  claim if @stage == :debating {
    result.prices is none and result.mistakes is none
  } else {
    result.prices == @puzzle.prices and result.mistakes == @misjudged().size
  }

  is_sworn = @stage != :debating
  Proceedings {
    level: @puzzle.level,
    number: @puzzle.number,
    charter: @puzzle.charter,
    minutes: @minutes,
    favors: @favors,
    motions_left: @motions_left(),
    stage: @stage,
    prices: if is_sworn { @puzzle.prices } else { none },
    mistakes: if is_sworn { @misjudged().size } else { none },
    report: @report(),
  }
}

// Such sittings may differ in who holds which weight, in the prices and in the par.
spec fn have_same_history(one: Sitting, other: Sitting) -> Bool {
  one.puzzle.level == other.puzzle.level
    and one.puzzle.number == other.puzzle.number
    and one.puzzle.charter == other.puzzle.charter
    and one.minutes == other.minutes
    and one.favors == other.favors
    and one.stage == other.stage
}

// Before the oath, the page learns nothing about the secret but the charter and the minutes.
pub proof fn the_debate_keeps_the_secret(one: Sitting, other: Sitting) {
  require have_same_history(one, other) and one.stage == :debating
  claim one.proceedings() == other.proceedings()
}

// The oath adds only the prices and the number of mistakes, and not which coalitions those were.
pub proof fn the_oath_keeps_the_secret(one: Sitting, other: Sitting) {
  require have_same_history(one, other) and one.stage is :sworn(_)
  require one.puzzle.prices == other.puzzle.prices
  claim if one.misjudged().size == other.misjudged().size {
    one.proceedings() == other.proceedings()
  }
}
