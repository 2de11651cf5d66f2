import ./coalition { includes, seats }
import ./councils { first_charter, one_to_seven, settling_motions }
import ./helpers { failed, group, minutes_of, passed }

test "before any motion, each way of handing out the weights is counted once" {
  expect Clerk(one_to_seven, []).possible.size == 5040
  with_spare = Charter { brass: [1, 2, 3, 4, 5, 6, 7, 8], threshold: 17 }
  expect Clerk(with_spare, []).possible.size == 40_320
}

test "the charter alone settles groups that are too small to pass or too large to fail" {
  clerk = Clerk(one_to_seven, [])
  expect clerk.ruling(group("AB")) == :must_fail  // 6 + 7 is short.
  expect clerk.ruling(group("ABC")) == :open      // 5 + 6 + 7 is enough.
  expect clerk.ruling(group("ABCDE")) == :open    // 1 + 2 + 3 + 4 + 5 is short.
  expect clerk.ruling(group("ABCDEF")) == :must_pass
}

test "a result settles the same group, and larger winners or smaller losers" {
  clerk = Clerk(one_to_seven, [passed("ABCD"), failed("ABEF")])
  expect clerk.ruling(group("ABCD")) == :must_pass
  expect clerk.ruling(group("ABCDG")) == :must_pass
  expect clerk.ruling(group("AEF")) == :must_fail
  expect clerk.ruling(group("ABCE")) == :open
}

test "the clerk also sees what takes arithmetic" {
  // A, B and C hold at least 17 of the 28 votes, so the other four can't reach 17.
  clerk = Clerk(one_to_seven, [passed("ABC")])
  expect clerk.ruling(group("DEFG")) == :must_fail

  // They hold 4, 6 and 7 or 5, 6 and 7, in any of 6 orders, and the rest are in any of 24.
  expect clerk.possible.size == 2 * 6 * 24
}

test "the odds count only the arrangements that fit" {
  expect Clerk(one_to_seven, []).odds(group("ABC")) == Odds { passing: 2 * 6 * 24, total: 5040 }

  // D can stand in for C only if A and B hold 6 and 7. Then D needs the 4 or 5 that C hasn't got.
  expect Clerk(one_to_seven, [passed("ABC")]).odds(group("ABD"))
    == Odds { passing: 2 * 2 * 6, total: 2 * 6 * 24 }
}

test "he suggests the most even motion, and gives its odds" {
  expect Clerk(first_charter, []).suggestion()
    == Suggestion { group: group("ABCDE"), odds: Odds { passing: 2400, total: 5040 } }
  expect Clerk(first_charter, [failed("ABCDE")]).suggestion()
    == Suggestion { group: group("ABCDF"), odds: Odds { passing: 1056, total: 2640 } }
  expect Clerk(first_charter, settling_motions.map(initials => passed(initials))).suggestion()
    is none
}

// This follows the rule's words, and knows nothing of how coalitions are numbered.
fn slow_suggestion(clerk: Clerk) -> Coalition? {
  open = coalitions.filter(backers => clerk.ruling(backers) == :open)
  gaps = open.map(backers => (backers, lopsidedness(clerk, backers)))
  least = try gaps.map(((_, gap)) => gap).min()
  var tied = gaps.filter(((_, gap)) => gap == least).map(((backers, _)) => backers)
  for seat in seats.reversed() {
    without = tied.filter(backers => not includes(backers, seat))
    if not without.is_empty() { tied = without }
  }

  tied.first()
}

fn lopsidedness(clerk: Clerk, backers: Coalition) -> Int {
  threshold = clerk.charter.threshold
  clerk.possible.sum(held => if passes(held, threshold, backers) { 1 } else { -1 }).abs()
}

test "his suggestion is the one that a slow model picks" (a: Coalition, b: Coalition) {
  set_time_limit(2m)
  clerk = Clerk(first_charter, minutes_of([group("ABCDEF"), a, b]))
  expect clerk.suggestion()?.group == slow_suggestion(clerk)
}
