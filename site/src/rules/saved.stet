// All that's saved of an evening, and the moves that change it.
import json { Json }
import ./clerk { Minute, is_open }
import ./coalition { Coalition, Seat }
import ./draft { Draft }
import ./grid { Square }
import ./puzzle { Puzzle }
import ./sitting { Favor, Proceedings, Sitting, Stage }
import ./voting { Weight, Weights }

// The crosses are kept out of the sitting, so that neither the clerk nor an oath can notice them.
pub data Saved { sitting: Sitting, draft: Draft = Draft {}, crosses: List<Square> = [] }
Saved is Json

pub fn Saved.is_under_way(self) -> Bool {
  // Until the bill, that's whenever beginning again would lose anything, even a field added later.
  spec is_untouched = @sitting.is_as_begun() and self == Saved { sitting: @sitting }
  claim result == (@sitting.stage is not :adjourned(_, _) and not is_untouched)

  match @sitting.stage {
    :debating => not @sitting.minutes.is_empty()
      or not @sitting.favors.is_empty()
      or @draft != Draft {}
      or not @crosses.is_empty()
    :sworn(_) => true
    :adjourned(_, _) => false
  }
}

pub type Move =
  | put_motion(Coalition)
  | ask(Favor)
  | pencil_in(Seat, Text)
  | swap_guesses(Seat, Seat)
  | hand_weight(Seat, Weight)
  | cross_out(Square)
  | restore(Square)
  | swear(Weights)
  | put_bill(Coalition)

pub type Outcome = made | lapsed

// `seen` is what the player was looking at. The move lapses if another tab has changed that since.
// An oath also lapses if another tab changed the weights while it was read.
pub fn Saved.apply(edit self, move: Move, seen: Proceedings) -> Outcome {
  spec has_other_weights = move is :swear(oath) and old @draft.complete() != oath
  claim (result == :made) == (old @sitting.proceedings() == seen and not has_other_weights)
  claim if result == :lapsed { identical(self, old self) }

  // No move alters the secret, or a minute, a favor, an oath or a bill that has been recorded.
  claim @sitting.carries_on(old @sitting)
  claim if move is :cross_out(_) | :restore(_) { identical(@sitting, old @sitting) }

  // A move does what it's meant to, and nothing else.
  claim if result == :made { minutes_follow(move, seen, @sitting.minutes) }
  claim if result == :made { favors_follow(move, seen, @sitting.favors) }
  claim if result == :made { stage_follows(move, seen.stage, @sitting.stage, @draft) }
  claim if result == :made { entries_follow(move, old @draft, @draft) }
  claim if result == :made { crosses_follow(move, seen.stage, old @crosses, @crosses) }

  if @sitting.proceedings() != seen { return :lapsed }
  if move is :swear(proposal) and @draft.complete() != proposal { return :lapsed }
  match move {
    :put_motion(group) => @sitting.put_motion(group)
    :ask(favor) => @sitting.ask(favor)
    :pencil_in(seat, entry) => @draft.entries[seat] = entry
    :swap_guesses(a, b) => @draft.entries.swap(a, b)
    :hand_weight(seat, votes) => @draft.hand(seat, votes)
    :cross_out(square) => if @sitting.stage == :debating and not @crosses.has(square) {
      @crosses.push(square)
    }
    :restore(square) => if @sitting.stage == :debating { @crosses.retain(other => other != square) }
    :swear(proposal) => @sitting.swear(proposal)
    :put_bill(backers) => @sitting.put_bill(backers)
  }

  :made
}

pub fn Saved.start_over(edit self, drawn: Puzzle, seen: Proceedings) -> Outcome {
  claim (result == :made) == (old @sitting.proceedings() == seen)
  claim if result == :lapsed { identical(self, old self) }
  claim if result == :made { self == Saved { sitting: Sitting(drawn) } }

  if @sitting.proceedings() != seen { return :lapsed }
  self = Saved { sitting: Sitting(drawn) }
  :made
}

// A motion that's in order is recorded, with the supporters that were picked. Nothing else is.
spec fn minutes_follow(move: Move, seen: Proceedings, after: [Minute]) -> Bool {
  if move is :put_motion(group)
      and seen.stage == :debating
      and seen.motions_left > 0
      and is_open(group, seen.charter, seen.minutes) {
    after.size == seen.minutes.size + 1 and after.last()?.supporters == group
  } else {
    after == seen.minutes
  }
}

// A favor is counted just when it's asked for and given.
spec fn favors_follow(move: Move, seen: Proceedings, after: [Favor]) -> Bool {
  if move is :ask(favor) and seen.would_count(favor) {
    after == seen.favors + [favor]
  } else {
    after == seen.favors
  }
}

// An oath or a bill is recorded just when it's in order, and an oath is to the notebook's weights.
spec fn stage_follows(move: Move, before: Stage, after: Stage, penciled: Draft) -> Bool {
  if move is :swear(oath) and before == :debating {
    after == :sworn(oath) and penciled.complete() == oath
  } else if move is :put_bill(bought) and before is :sworn(oath) {
    after == :adjourned(oath, bought)
  } else {
    after == before
  }
}

// The notebook changes only where the player wrote in it.
spec fn entries_follow(move: Move, before: Draft, after: Draft) -> Bool {
  every seat: Seat {
    after.entries[seat] == before.entries[seat] or match move {
      :pencil_in(written, entry) => seat == written and after.entries[seat] == entry
      :swap_guesses(a, b) => seat == a or seat == b
      :hand_weight(given, votes) => seat == given or before.guess(seat) == votes
      else => false
    }
  }
}

// The grid changes just at the square that the player picked, and only until the oath.
spec fn crosses_follow(move: Move, stage: Stage, before: [Square], after: [Square]) -> Bool {
  every square: Square {
    after.has(square)
      == if stage == :debating and move == :cross_out(square) {
        true
      } else if stage == :debating and move == :restore(square) {
        false
      } else {
        before.has(square)
      }
  }
}
