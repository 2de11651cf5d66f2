import ./charter { Charter }
import ./coalition { coalitions }
import ./helpers { failed, passed }
import ./voting { passes }

const known = Charter { brass: [1, 3, 4, 7, 8, 11, 20], threshold: 38 }

test "nothing is known before the first motion" { expect established(Clerk(known, [])) == [] }

test "a councilor is exposed as essential when the other six fail" {
  expect established(Clerk(known, [failed("ABDEFG")])) == [:essential(2)]
}

test "the results of all 128 coalitions expose everything" {
  held: Weights = [1, 3, 4, 7, 8, 11, 20]
  minutes =
    coalitions.map(supporters => Minute { supporters, passed: passes(held, 38, supporters) })
  expect established(Clerk(known, minutes))
    == [:essential(6), :irrelevant(0), :interchangeable(1, 2), :interchangeable(3, 4)]
}

test "a swap that sinks a motion ranks the two, even if others joined" {
  minutes = [failed("ABCEG"), passed("ABCDEFG"), passed("EFG")]
  expect evidence_of_rank(minutes, 5, 1) == Evidence { pass: 2, failure: 0 }
  expect evidence_of_rank(minutes, 1, 5) is none
  expect evidence_of_rank(minutes, 5, 3) is none
}

test "losing two supporters at once ranks nobody" {
  expect evidence_of_rank([passed("EFG"), failed("ABG")], 5, 1) is none
}
