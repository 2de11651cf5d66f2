import ./councils { sample }
import ./helpers { group }

test "the cheapest coalition isn't always the smallest" {
  expect cheapest(sample.held, 38, sample.prices) == group("BDEG")
  expect cost(sample.prices, group("BDEG")) == 22
  expect fate(sample.held, 38, sample.prices, group("DFG")) == :overpaid(4)
}

test "a tie for the lowest cost is a bargain too" {
  expect fate(sample.held, 38, sample.prices, group("CDEG")) == :bargain
}

test "a cheap coalition is no use if it loses" {
  expect fate(sample.held, 38, sample.prices, group("DEG")) == :defeated
  expect fate(sample.held, 38, sample.prices, group("")) == :defeated
}
