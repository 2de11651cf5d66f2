import ./helpers { group }

const held: Weights = [1, 3, 4, 7, 8, 11, 20]

test "a motion passes on the threshold, and fails one vote short" {
  expect tally(held, group("DFG")) == 38
  expect passes(held, 38, group("DFG"))
  expect not passes(held, 39, group("DFG"))
  expect not passes(held, 1, group(""))
}

test "different numbers can decide every coalition alike" {
  expect disagreements(held, [0, 3, 3, 6, 6, 9, 23], 38) == []
}

test "a near miss is caught by the coalitions that it gets wrong" {
  wrong = disagreements(held, [0, 3, 4, 7, 8, 10, 20], 38)
  expect wrong == ["BCFG", "ABCFG", "DFG", "ADFG"].map(group)
}
