// The notebook's grid of councilors against weights, and what the clerk writes in it.
import json { Json }
import ./clerk { Clerk, could_hold }
import ./coalition { Seat, seats }
import ./sitting { Favor }
import ./voting { Weight }

pub data Square { seat: Seat, votes: Weight }
pub Square is Json

// Only the favors are saved, so his rows are always up to date with the minutes.
pub fn strikes(clerk: Clerk, favors: [Favor]) -> List<Square> {
  claim every square: Square {
    result.has(square)
      == (favors.has(:inquiry(square.seat))
        and clerk.charter.brass.has(square.votes)
        and not could_hold(square.seat, square.votes, clerk.charter, clerk.minutes))
  }

  rows = seats.filter(seat => favors.has(:inquiry(seat)))
  rows.flat_map(seat => strikes_in_row(clerk, seat))
}

fn strikes_in_row(clerk: Clerk, seat: Seat) -> List<Square> {
  claim every square: Square {
    result.has(square) == (square.seat == seat and clerk.ruled_out(seat).has(square.votes))
  }

  clerk.ruled_out(seat).map(votes => Square { seat, votes })
}

// The crosses in the clerk's rows that he hasn't struck.
pub fn unproven(crosses: [Square], favors: [Favor], struck: [Square]) -> List<Square> {
  // A flag in any other row would be a favor that was never counted.
  claim every square: Square {
    result.has(square)
      == (crosses.has(square) and favors.has(:inquiry(square.seat)) and not struck.has(square))
  }

  crosses.filter(square => favors.has(:inquiry(square.seat)) and not struck.has(square))
}
