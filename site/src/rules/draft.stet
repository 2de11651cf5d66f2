// The weights that the player has penciled in, and how they stand up to the evidence.
import json { Json }
import ./clerk { Minute, Ruling }
import ./coalition { Coalition, Seat, coalition_count, members, seat_count, seats }
import ./voting { Weight, Weights, passes }

// Each entry is kept as it was typed, so that a slip never leaves an older number in force.
pub data Draft { entries: List<Text> = List.filled(seat_count, "") }
  where entries.size == seat_count

pub Draft is Json

pub fn Draft.guess(self, seat: Seat) -> Weight? { Weight.of(try @entries[seat].trim().to_int()) }

pub fn Draft.holder(self, votes: Weight) -> Seat? {
  seats.first_where(seat => @guess(seat) == votes)
}

pub fn Draft.complete(self) -> Weights? { Weights.of(seats.filter_map(seat => @guess(seat))) }

// The group's votes, or none if any of its members has no guess yet.
pub fn Draft.tally(self, group: Coalition) -> Int? {
  var votes = 0
  for seat in members(group) { votes += try @guess(seat) }

  votes
}

pub fn Draft.contradicts(self, threshold: Int, minute: Minute) -> Bool {
  votes = @tally(minute.supporters) else return false
  (votes >= threshold) != minute.passed
}

// `against_minutes` has motions' numbers, which count from 1.
pub type Standing =
  | unfinished
  | against_minutes(List<Int>)
  | against_ruling(Coalition)
  | plausible
  | certain

pub fn Draft.standing(self, threshold: Int, minutes: [Minute], rulings: [Ruling]) -> Standing {
  require rulings.size == coalition_count

  // The player is told to be certain only if the clerk has ruled their way on all 128 coalitions.
  claim if result is :certain {
    @complete() is some(guessed) and every group: Coalition {
      rulings[group]
        == if passes(guessed, threshold, group) { Ruling.must_pass } else { Ruling.must_fail }
    }
  }

  var numbers = List<Int>()
  for at, minute in minutes {
    if @contradicts(threshold, minute) { numbers.push(at + 1) }
  }

  if not numbers.is_empty() { return :against_minutes(numbers) }
  weights = @complete() else return :unfinished

  // Numbers that aren't the brass weights can fit the minutes and still be ruled out.
  for group in 0..coalition_count {
    opposite: Ruling = if passes(weights, threshold, group) { :must_fail } else { :must_pass }
    if rulings[group] == opposite { return :against_ruling(group) }
  }

  if rulings.has(:open) { :plausible } else { :certain }
}
