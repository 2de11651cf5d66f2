import ./coalition { coalitions }
import ./councils { sample }
import ./helpers { failed, passed }
import ./voting { passes }

test "nothing is known before the first motion" {
  expect established(Clerk(sample.charter, [])) == []
}

test "a councilor is exposed as essential when the other six fail" {
  expect established(Clerk(sample.charter, [failed("ABDEFG")])) == [:essential(2)]
}

test "the results of all 128 coalitions expose everything" {
  minutes =
    coalitions.map(supporters => Minute { supporters, passed: passes(sample.held, 38, supporters) })
  expect established(Clerk(sample.charter, minutes))
    == [:essential(6), :irrelevant(0), :interchangeable(1, 2), :interchangeable(3, 4)]
}

test "a swap that sinks a motion ranks the two, even if others joined" {
  minutes = [failed("ABCEG"), passed("ABCDEFG"), passed("EFG")]
  expect evidence_of_rank(minutes, 5, 1) == Evidence { pass: 2, failure: 0 }
  expect evidence_of_rank(minutes, 1, 5) is none
  expect evidence_of_rank(minutes, 5, 3) is none
}

test "losing two supporters at once ranks nobody" {
  expect evidence_of_rank([passed("EFG"), failed("ABG")], 5, 1) is none
}
