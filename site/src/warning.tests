import ./rules/clerk { Clerk }
import ./rules/councils { one_to_seven }
import ./rules/helpers { failed, group, passed }

fn why(initials: Str, would_pass: Bool) -> Text {
  reason(one_to_seven, [failed("ADEF"), passed("ABC")], group(initials), would_pass)
}

test "the clerk cites the motion that settles this one" {
  expect why("ABC", true) == "This very group backed motion 2."
  expect why("ABCD", true) == "Motion 2 passed with only some of these supporters."
  expect why("ADE", false) == "Motion 1 failed with all of this support, and more."
}

test "without a precedent, he counts heads" {
  expect why("AB", false) == "At best, 2 councilors could muster 13 votes. Persuade some more."
  expect why("BCDEFG", true) == "At worst, 6 councilors would muster 21 votes."
}

test "heads aren't the reason if they could just reach the threshold" {
  known = Charter { brass: [1, 2, 3, 4, 5, 6, 7], threshold: 18 }
  expect arithmetic(known, 3) is none
}

test "failing that, he has tried every arrangement" {
  expect why("DEFG", false)
    == "It fails with every arrangement of the weights that fits the minutes."
}

test "heads are counted from both ends of a list that has a spare weight" {
  known = Charter { brass: [1, 2, 3, 4, 5, 6, 7, 9], threshold: 21 }
  expect arithmetic(known, 2) == "At best, 2 councilors could muster 16 votes. Persuade some more."
  expect arithmetic(known, 3) is none and arithmetic(known, 5) is none
  expect arithmetic(known, 6) == "At worst, 6 councilors would muster 21 votes."
}

test "the reason always points the same way as the ruling, and a motion that it cites is enough" {
  minutes = [failed("ADEF"), passed("ABC"), passed("BCDE"), failed("BEFG")]
  clerk = Clerk(one_to_seven, minutes)
  expect not clerk.possible.is_empty()
  alone = minutes.map(minute => Clerk(one_to_seven, [minute]))
  for supporters, ruling in clerk.rulings() {
    if ruling == :open { continue }
    said = reason(one_to_seven, minutes, supporters, ruling == :must_pass).lower_ascii()
    opposite: List<Text> = if ruling == :must_pass {
      ["fail", "at best"]
    } else {
      ["pass", "at worst"]
    }

    expect not opposite.any(word => said.contains(word))
    for at, witness in alone {
      if said.contains("motion {at + 1}") { expect witness.ruling(supporters) == ruling }
    }
  }
}
