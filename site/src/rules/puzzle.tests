import ./coalition { coalitions, includes }
import ./councils { first_charter, first_prices, first_secret }

test "a number always gives the same puzzle, so that links keep working" {
  puzzle = draw_up(:newcomer, 1)
  expect puzzle.charter == first_charter
  expect puzzle.held == first_secret
  expect puzzle.prices == first_prices
  expect draw_up(:newcomer, 2).held == [2, 8, 3, 1, 15, 9, 19]
  expect draw_up(:whip, 29).par == 14
}

// The charter's weights and threshold, who holds what, the prices, and the par.
fn summary(level: Level, number: Number) -> Text {
  puzzle = draw_up(level, number)
  parts: List<List<Int>> = [
    puzzle.charter.brass,
    [puzzle.charter.threshold],
    puzzle.held,
    puzzle.prices,
    [puzzle.par],
  ]
  parts.map(part => part.map(figure => "{figure}").join(" ")).join(" | ")
}

// A link must go on giving the same puzzle. slow/every_charter.sh checks all the others.
test summary {
  :newcomer, 1   => "1 3 6 7 10 11 19 | 42 | 3 10 1 11 6 7 19 | 3 6 3 7 5 7 14 | 11"
  :newcomer, 999 => "1 3 5 11 14 16 19 | 51 | 11 5 1 16 14 3 19 | 8 6 3 11 11 3 10 | 12"
  :old_hand, 1   => "5 6 8 13 17 18 19 | 61 | 6 17 19 5 13 18 8 | 4 9 14 4 11 10 6 | 10"
  :old_hand, 999 => "1 2 10 11 14 15 20 | 42 | 11 2 10 15 1 14 20 | 10 2 6 12 1 12 12 | 10"
  :whip, 1       => "3 4 13 14 15 16 19 20 | 48 | 14 20 13 3 15 19 4 | 11 12 11 3 11 12 4 | 13"
  :whip, 999     => "1 5 9 10 12 16 18 20 | 47 | 1 16 10 5 9 18 12 | 2 12 9 7 6 12 7 | 14"
}

test "councilors hold seven different weights, and a motion needs a majority" {
  set_time_limit(2m)
  level = each(Level.all)
  puzzle = draw_up(level, each(1, last_number))
  expect Set.of(puzzle.held).size == 7 and puzzle.held.all(weight => weight > 0)
  expect puzzle.charter.brass.size == (if level == :whip { 8 } else { 7 })
  expect 2 * puzzle.charter.threshold > tally(puzzle.held, everybody)
  expect 0 < puzzle.par < level.motions
}

// This goes by the winning coalitions, and shares no code with power.stet.
test "a newcomer's council has one essential councilor, and one who has never mattered" {
  puzzle = draw_up(:newcomer, each(1, 2, 3, 500, last_number))
  winners = coalitions.filter(group => tally(puzzle.held, group) >= puzzle.charter.threshold)
  essential = seats.filter(seat => winners.all(group => includes(group, seat)))
  irrelevant = seats.filter(seat => winners.all(group => winners.has(toggled(group, seat))))
  expect essential.size == 1 and irrelevant.size == 1
}
