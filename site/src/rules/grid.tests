import ./coalition { Coalition }
import ./councils { first_charter, first_secret }
import ./helpers { group, minutes_of }

fn clerk_after(motions: Str) -> Clerk {
  Clerk(first_charter, minutes_of(motions.words().list().map(group)))
}

test "he strikes only in the rows that he was asked about, and more as the minutes grow" {
  favors: List<Favor> = [:suggestion(0), :inquiry(0)]
  expect strikes(clerk_after("BCDEFG"), favors) == [Square { seat: 0, votes: 19 }]
  expect strikes(clerk_after("BCDEFG ABCDEF ABDG"), favors)
    == [Square { seat: 0, votes: 1 }, Square { seat: 0, votes: 19 }]
}

test "a cross is unproven only in a row of his, where he hasn't struck it" {
  crosses = [
    Square { seat: 6, votes: 19 },
    Square { seat: 6, votes: 1 },
    Square { seat: 0, votes: 3 },
  ]
  favors: List<Favor> = [:inquiry(6)]
  expect unproven(crosses, favors, strikes(clerk_after("ABCDEF"), favors)) == [crosses[0]]
}

test "whatever was put, no true weight is struck" (motions: List<Coalition>) {
  struck =
    strikes(Clerk(first_charter, minutes_of(motions)), seats.map(seat => Favor.inquiry(seat)))
  expect struck.all(square => square.votes != first_secret[square.seat])
}
