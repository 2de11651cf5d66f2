import ./rules/helpers { failed, group, passed }

fn why(initials: Str, would_pass: Bool) -> Text {
  known = Charter { brass: [1, 2, 3, 4, 5, 6, 7], threshold: 17 }
  reason(known, [failed("ADEF"), passed("ABC")], group(initials), would_pass)
}

test "the clerk cites the motion that settles this one" {
  expect why("ABC", true) == "This very group backed motion 2."
  expect why("ABCD", true) == "Motion 2 passed with only some of these supporters."
  expect why("ADE", false) == "Motion 1 failed with all of this support, and more."
}

test "without a precedent, he counts heads" {
  expect why("AB", false) == "At best, 2 councilors could muster 13 votes. Persuade some more."
  expect why("BCDEFG", true) == "At worst, 6 councilors would muster 21 votes."
}

test "heads aren't the reason if they could just reach the threshold" {
  known = Charter { brass: [1, 2, 3, 4, 5, 6, 7], threshold: 18 }
  expect arithmetic(known, 3) is none
}

test "failing that, he has tried every arrangement" {
  expect why("DEFG", false)
    == "It fails with every arrangement of the weights that fits the minutes."
}
