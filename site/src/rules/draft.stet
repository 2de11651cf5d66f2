// The weights that the player has penciled in, and how they stand up to the evidence.
import json { Json }
import unicode
import ./clerk { Minute, Ruling }
import ./coalition { Coalition, Seat, coalition_count, includes, seat_count, seats }
import ./voting { Weight, Weights, passes }

// Each entry is kept as it was typed, so that a slip never leaves an older number in force.
pub data Draft { entries: List<Text> = List.filled(seat_count, "") }
  where entries.size == seat_count

pub Draft is Json

pub fn Draft.guess(self, seat: Seat) -> Weight? {
  claim every votes: Weight {
    if @entries[seat] == "{votes}" { result == votes }
  }

  Weight.of(try unicode.trim(@entries[seat]).to_int())
}

// Those whose entry is neither a weight nor blank.
pub fn Draft.unreadable(self) -> List<Seat> {
  claim every seat: Seat {
    result.has(seat) == (@guess(seat) is none and not @entries[seat].is_blank())
  }

  // The oath is never held up without a blank to fill in or somebody to name.
  claim if @complete() is none {
    not result.is_empty() or any entry in @entries { entry.is_blank() }
  }

  seats.filter(seat => @guess(seat) is none and not @entries[seat].is_blank())
}

pub fn Draft.holder(self, votes: Weight) -> Seat? {
  seats.first_where(seat => @guess(seat) == votes)
}

// There's only one of each brass weight, so whoever had it gets this councilor's in exchange.
pub fn Draft.hand(edit self, seat: Seat, votes: Weight) {
  claim @guess(seat) == votes

  claim every other: Seat {
    if other != seat and @entries[other] != old @entries[other] {
      old @guess(other) == votes and @entries[other] == old @entries[seat]
    }
  }

  // A weight that's already in use is moved, and not duplicated.
  claim if any holder: Seat { old @guess(holder) == votes } {
    is_permutation(@entries, old @entries)
  }

  match @holder(votes) {
    some(holder) => @entries.swap(seat, holder)
    none => @entries[seat] = "{votes}"
  }
}

pub fn Draft.complete(self) -> Weights? {
  claim (result is none) == any seat: Seat { @guess(seat) is none }
  claim if result is some(guessed) {
    every seat: Seat { @guess(seat) == guessed[seat] }
  }

  Weights.of(seats.filter_map(seat => @guess(seat)))
}

// Whether filling in the blanks could give these weights.
pub spec fn Draft.could_become(self, weights: Weights) -> Bool {
  every seat: Seat { @guess(seat) is none or @guess(seat) == weights[seat] }
}

// The group's votes, or none if any of its members has no guess yet.
pub fn Draft.tally(self, group: Coalition) -> Int? {
  claim (result is none) == any seat: Seat { includes(group, seat) and @guess(seat) is none }
  claim every weights: Weights {
    if result is not none and @could_become(weights) { result == voting.tally(weights, group) }
  }

  var votes = 0
  for seat in 0..seat_count {
    if includes(group, seat) { votes += try @guess(seat) }
  }

  votes
}

pub fn Draft.contradicts(self, threshold: Int, minute: Minute) -> Bool {
  spec has_sum = every seat: Seat {
    if includes(minute.supporters, seat) { @guess(seat) is not none }
  }

  claim every weights: Weights {
    if @could_become(weights) {
      result == (has_sum and passes(weights, threshold, minute.supporters) != minute.passed)
    }
  }

  votes = @tally(minute.supporters) else return false
  (votes >= threshold) != minute.passed
}

// `against_minutes` has motions' numbers, which count from 1.
pub type Standing =
  | unfinished
  | against_minutes(List<Int>)
  | against_ruling(Coalition)
  | plausible
  | certain

spec fn rules_out(ruling: Ruling, passed: Bool) -> Bool {
  if passed { ruling == :must_fail } else { ruling == :must_pass }
}

pub fn Draft.standing(self, threshold: Int, minutes: [Minute], rulings: [Ruling]) -> Standing {
  require rulings.size == coalition_count

  // The player is told to be certain only if the clerk has ruled their way on all 128 coalitions.
  claim if result is :certain {
    @complete() is some(guessed) and every group: Coalition {
      rulings[group]
        == if passes(guessed, threshold, group) { Ruling.must_pass } else { Ruling.must_fail }
    }
  }

  // It lists just the motions that the guesses contradict, once each and in order.
  claim (result is :against_minutes(_)) == any minute in minutes { @contradicts(threshold, minute) }
  claim if result is :against_minutes(listed) {
    listed == range_list(0, minutes.size)
      .filter(at => @contradicts(threshold, minutes[at]))
      .map(at => at + 1)
  }

  // A ruling that it cites really does go the other way.
  claim if result is :against_ruling(cited) {
    @complete() is some(guessed) and rules_out(rulings[cited], passes(guessed, threshold, cited))
  }

  // Weights are plausible only if no ruling is against them, and some coalition is still open.
  claim if result is :plausible {
    rulings.has(:open) and @complete() is some(guessed) and every group: Coalition {
      not rules_out(rulings[group], passes(guessed, threshold, group))
    }
  }

  claim if result is :unfinished { @complete() is none }

  var numbers = List<Int>()
  for at, minute in minutes {
    if @contradicts(threshold, minute) { numbers.push(at + 1) }
  }

  if not numbers.is_empty() { return :against_minutes(numbers) }
  weights = @complete() else return :unfinished

  // Numbers that aren't the brass weights can fit the minutes and still be ruled out.
  for group in 0..coalition_count {
    opposite: Ruling = if passes(weights, threshold, group) { :must_fail } else { :must_pass }
    if rulings[group] == opposite { return :against_ruling(group) }
  }

  if rulings.has(:open) { :plausible } else { :certain }
}
