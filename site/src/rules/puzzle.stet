// Draws up a town's secret from a level and a number, so that two people can play the same one.
import json { Json }
import random { Rng }
import ./bill { Prices }
import ./charter { Charter, is_drawn_from }
import ./coalition { Coalition, everybody, nobody, seat_count, seats, toggled }
import ./par { par_motions }
import ./power
import ./voting { Weight, Weights, passes, tally }

pub table Level | title: Str   | motions: Int | spare_weights: Int {
  newcomer      | "Newcomer"   | 18           | 0
  old_hand      | "Old Hand"   | 14           | 0
  whip          | "Chief Whip" | 15           | 1
}

pub Level is Json

pub const last_number = 999
pub type Number = Int where 1 <= it <= last_number, "Choose a number from 1 to 999."

const heaviest_weight = 20

// The councilors hold seven different weights, all of them from the charter's list. `par` is how
// many motions the clerk would need.
pub data Puzzle {
  level: Level,
  number: Number,
  charter: Charter,
  held: Weights,
  prices: Prices,
  par: Int = 0,
} where is_drawn_from(held, charter.brass) and passes(held, charter.threshold, everybody)

pub Puzzle is Json

// Keeps drawing until a puzzle is interesting, and can be solved with a motion to spare.
pub fn draw_up(level: Level, number: Number) -> Puzzle {
  claim result.level == level and result.number == number
  claim result.charter.brass.size == if level == :whip { 8 } else { 7 }

  // The charter lists its weights by size, so their order says nothing about who holds them.
  claim every at in 1..result.charter.brass.size {
    result.charter.brass[at - 1] <= result.charter.brass[at]
  }

  // A motion needs more than half of the votes.
  claim 2 * result.charter.threshold > tally(result.held, everybody)

  // A newcomer is promised that one councilor is essential, and that one has never mattered.
  claim if level == :newcomer {
    seats.count(seat => power.is_essential(result.held, result.charter.threshold, seat)) == 1
      and seats.count(seat => power.never_matters(result.held, result.charter.threshold, seat)) == 1
  }

  claim result.par == par_motions(result.charter, result.held).size < level.motions

  var rng = random.stream(number, Int(level))
  loop {
    puzzle = draw_any(edit rng, level, number)
    if not puzzle.has_intrigue() or puzzle.has_obvious_bill() { continue }
    par = par_motions(puzzle.charter, puzzle.held).size
    if par < level.motions { return Puzzle { ..puzzle, par } }
  }
}

fn draw_any(edit rng: Rng, level: Level, number: Number) -> Puzzle {
  every_weight = List.filled_by(heaviest_weight, at => Weight(at + 1))
  brass = rng.sample(every_weight, seat_count + level.spare_weights)
  held: Weights = brass[..seat_count]

  // A motion needs more than half of the votes, so two opposed groups can't both pass one.
  total = tally(held, everybody)
  threshold = rng.between(total / 2 + 1, total * 3 / 4)

  // Big votes tend to cost more, but there are bargains.
  prices: Prices = held.map(weight => Weight(1 + weight / 2 + rng.below(5)))

  // allow(slow-guard): There are only seven weights to check.
  Puzzle { level, number, charter: Charter { brass: brass.sorted(), threshold }, held, prices }
}

// Every council has several ranks of power, and two councilors who share one. A newcomer's also has
// someone essential and someone irrelevant, which makes it easier as well as funnier.
fn Puzzle.has_intrigue(self) -> Bool {
  threshold = @charter.threshold
  if @level == :newcomer {
    if seats.count(seat => power.is_essential(@held, threshold, seat)) != 1 { return false }
    if seats.count(seat => power.never_matters(@held, threshold, seat)) != 1 { return false }
  }

  ranks = Set.of(seats.map(seat => power.casting_votes(@held, threshold, seat)))
  5 <= ranks.size < seat_count
}

// Whether just buying the biggest votes first would be a bargain.
fn Puzzle.has_obvious_bill(self) -> Bool {
  var backers: Coalition = nobody
  for seat in seats.sorted_by(seat => -@held[seat]) {
    if not passes(@held, @charter.threshold, backers) { backers = toggled(backers, seat) }
  }

  bill.fate(@held, @charter.threshold, @prices, backers) == :bargain
}
