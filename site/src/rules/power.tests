import ./coalition { seats }
import ./councils { sample }

test "only G is essential" {
  expect seats.filter(seat => is_essential(sample.held, 38, seat)) == [6]
}

test "A has a vote that never matters" {
  expect seats.filter(seat => never_matters(sample.held, 38, seat)) == [0]
}

test "councilors with different weights can be interchangeable" {
  expect are_interchangeable(sample.held, 38, 1, 2) and are_interchangeable(sample.held, 38, 4, 3)
  expect not are_interchangeable(sample.held, 38, 2, 3)
    and not are_interchangeable(sample.held, 38, 0, 1)
}

test "casting votes measure power" {
  expect seats.map(seat => casting_votes(sample.held, 38, seat)) == [0, 4, 4, 12, 12, 20, 32]
}
