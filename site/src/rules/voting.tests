import ./councils { sample }
import ./helpers { group }

test "a motion passes on the threshold, and fails one vote short" {
  expect tally(sample.held, group("DFG")) == 38
  expect passes(sample.held, 38, group("DFG"))
  expect not passes(sample.held, 39, group("DFG"))
  expect not passes(sample.held, 1, group(""))
}

test "different numbers can decide every coalition alike" {
  expect disagreements(sample.held, [0, 3, 3, 6, 6, 9, 23], 38) == []
}

test "a near miss is caught by the coalitions that it gets wrong" {
  wrong = disagreements(sample.held, [0, 3, 4, 7, 8, 10, 20], 38)
  expect wrong == ["BCFG", "ABCFG", "DFG", "ADFG"].map(group)
}
