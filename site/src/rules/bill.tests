import ./helpers { group }

const held: Weights = [1, 3, 4, 7, 8, 11, 20]
const prices: Prices = [1, 2, 2, 5, 6, 12, 9]

test "the cheapest coalition isn't always the smallest" {
  expect cheapest(held, 38, prices) == group("BDEG")
  expect cost(prices, group("BDEG")) == 22
  expect fate(held, 38, prices, group("DFG")) == :overpaid(4)
}

test "a tie for the lowest cost is a bargain too" {
  expect fate(held, 38, prices, group("CDEG")) == :bargain
}

test "a cheap coalition is no use if it loses" {
  expect fate(held, 38, prices, group("DEG")) == :defeated
  expect fate(held, 38, prices, group("")) == :defeated
}
