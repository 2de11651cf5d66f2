import ./coalition { seats }

// With a threshold of 38, G's 20 votes need 18 more. Leaving A out, the others get there by F with
// D or E, by F with both B and C, or by D and E with either B or C. No group of them holds just 17.
const held: Weights = [1, 3, 4, 7, 8, 11, 20]

test "only G is essential" {
  expect seats.filter(seat => is_essential(held, 38, seat)) == [6]
}

test "A has a vote that never matters" {
  expect seats.filter(seat => never_matters(held, 38, seat)) == [0]
}

test "councilors with different weights can be interchangeable" {
  expect are_interchangeable(held, 38, 1, 2) and are_interchangeable(held, 38, 4, 3)
  expect not are_interchangeable(held, 38, 2, 3) and not are_interchangeable(held, 38, 0, 1)
}

test "casting votes measure power" {
  expect seats.map(seat => casting_votes(held, 38, seat)) == [0, 4, 4, 12, 12, 20, 32]
}
