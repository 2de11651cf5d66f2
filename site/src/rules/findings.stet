// What the results so far have exposed about the councilors.
import ./clerk { Clerk, Minute, fits, is_possible }
import ./coalition { Coalition, Seat, includes, seats }
import ./power { are_interchangeable, is_essential, never_matters }
import ./voting { Weights, tally }

pub type Finding = essential(Seat) | irrelevant(Seat) | interchangeable(Seat, Seat)

pub fn Finding.is_true_of(self, held: Weights, threshold: Int) -> Bool {
  match self {
    :essential(seat) => is_essential(held, threshold, seat)
    :irrelevant(seat) => never_matters(held, threshold, seat)
    :interchangeable(a, b) => are_interchangeable(held, threshold, a, b)
  }
}

// Everything that might be found, with each pair listed once.
pub fn conjectures() -> List<Finding> {
  pairs = seats.flat_map(a => seats[a + 1..].map(b => Finding.interchangeable(a, b)))
  seats.map(seat => Finding.essential(seat)) + seats.map(seat => Finding.irrelevant(seat)) + pairs
}

// A finding is announced once it's true of every allotment that's still possible.
pub fn established(clerk: Clerk) -> List<Finding> {
  claim every finding in result {
    every held: Weights {
      if is_possible(held, clerk.charter, clerk.minutes) {
        finding.is_true_of(held, clerk.charter.threshold)
      }
    }
  }

  threshold = clerk.charter.threshold
  conjectures().filter(finding => clerk.possible.all(held => finding.is_true_of(held, threshold)))
}

// The positions of two lines in the minutes.
pub data Evidence { pass: Int, failure: Int }

// Finds two motions that show at a glance that one councilor has more votes than another. The
// first passed, and the second failed though it had `lighter` in place of `heavier` and lost
// nobody else. Subtler comparisons are left to the player, since they're the game.
pub fn evidence_of_rank(minutes: [Minute], heavier: Seat, lighter: Seat) -> Evidence? {
  claim every held: Weights {
    every threshold: Int {
      if result is not none and fits(held, threshold, minutes) { held[heavier] > held[lighter] }
    }
  }

  for pass, won in minutes {
    for failure, lost in minutes {
      if won.passed
          and not lost.passed
          and is_swap(won.supporters, lost.supporters, heavier, lighter) {
        return Evidence { pass, failure }
      }
    }
  }

  none
}

// Whether `joined` is new to the second group, and nobody but `left` is missing from it.
fn is_swap(first: Coalition, second: Coalition, left: Seat, joined: Seat) -> Bool {
  claim every held: Weights {
    if result {
      tally(held, second) >= tally(held, first) - held[left] + held[joined]
    }
  }

  includes(first, left)
    and not includes(first, joined)
    and includes(second, joined)
    and seats.all(seat => seat == left or includes(second, seat) or not includes(first, seat))
}
