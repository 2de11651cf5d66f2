import ./coalition { coalitions, includes }

test "a number always gives the same puzzle, so that links keep working" {
  puzzle = draw_up(:newcomer, 1)
  expect puzzle.charter == Charter { brass: [1, 3, 6, 7, 10, 11, 19], threshold: 42 }
  expect puzzle.held == [3, 10, 1, 11, 6, 7, 19]
  expect puzzle.prices == [3, 6, 3, 7, 5, 7, 14]
  expect draw_up(:newcomer, 2).held == [2, 8, 3, 1, 15, 9, 19]
}

test "councilors hold seven different weights, and a motion needs a majority" {
  set_time_limit(2m)
  level = each(Level.all)
  puzzle = draw_up(level, each(1, last_number))
  expect Set.of(puzzle.held).size == 7 and puzzle.held.all(weight => weight > 0)
  expect puzzle.charter.brass.size == (if level == :whip { 8 } else { 7 })
  expect 2 * puzzle.charter.threshold > tally(puzzle.held, everybody)
  expect 0 < puzzle.par < level.motions
}

// This goes by the winning coalitions, and shares no code with power.stet.
test "a newcomer's council has one essential councilor, and one who has never mattered" {
  puzzle = draw_up(:newcomer, each(1, 2, 3, 500, last_number))
  winners = coalitions.filter(group => tally(puzzle.held, group) >= puzzle.charter.threshold)
  essential = seats.filter(seat => winners.all(group => includes(group, seat)))
  irrelevant = seats.filter(seat => winners.all(group => winners.has(toggled(group, seat))))
  expect essential.size == 1 and irrelevant.size == 1
}
