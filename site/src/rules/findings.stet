// What the results so far have exposed about the councilors.
import ./clerk { Clerk, Minute, fits, is_possible }
import ./coalition { Coalition, Seat, includes, seats, toggled }
import ./power { are_interchangeable, is_essential, never_matters }
import ./voting { Weights, passes, tally }

pub type Finding = essential(Seat) | irrelevant(Seat) | interchangeable(Seat, Seat)

pub fn Finding.is_true_of(self, held: Weights, threshold: Int) -> Bool {
  claim result == every group: Coalition { allows(self, held, threshold, group) }

  match self {
    :essential(seat) => is_essential(held, threshold, seat)
    :irrelevant(seat) => never_matters(held, threshold, seat)
    :interchangeable(a, b) => are_interchangeable(held, threshold, a, b)
  }
}

// Whether this group's results are as the finding says that they are.
spec fn allows(finding: Finding, held: Weights, threshold: Int, group: Coalition) -> Bool {
  match finding {
    :essential(seat) => includes(group, seat) or not passes(held, threshold, group)
    :irrelevant(seat) =>
      passes(held, threshold, group) == passes(held, threshold, toggled(group, seat))
    :interchangeable(a, b) => includes(group, a)
      or includes(group, b)
      or passes(held, threshold, toggled(group, a)) == passes(held, threshold, toggled(group, b))
  }
}

// A pair is named in the order of its seats, and nobody is paired with themselves.
spec fn is_well_formed(finding: Finding) -> Bool {
  if finding is :interchangeable(a, b) { a < b } else { true }
}

// Everything that might be found, with each pair listed once.
pub fn conjectures() -> List<Finding> {
  claim every finding: Finding { result.has(finding) == is_well_formed(finding) }

  pairs = seats.flat_map(a => seats[a + 1..].map(b => Finding.interchangeable(a, b)))
  seats.map(seat => Finding.essential(seat)) + seats.map(seat => Finding.irrelevant(seat)) + pairs
}

// A finding is announced once it's true of every arrangement that's still possible.
pub fn established(clerk: Clerk) -> List<Finding> {
  claim every finding in result {
    every held: Weights {
      if is_possible(held, clerk.charter, clerk.minutes) {
        finding.is_true_of(held, clerk.charter.threshold)
      }
    }
  }

  // Nothing is held back, unless it could still turn out to be false.
  claim every finding: Finding {
    if is_well_formed(finding) and not result.has(finding) {
      any held: Weights {
        is_possible(held, clerk.charter, clerk.minutes)
          and not finding.is_true_of(held, clerk.charter.threshold)
      }
    }
  }

  claim every finding in result { is_well_formed(finding) }

  threshold = clerk.charter.threshold
  conjectures().filter(finding => clerk.possible.all(held => finding.is_true_of(held, threshold)))
}

// The positions of two lines in the minutes.
pub data Evidence { pass: Int, failure: Int }

// One motion passed and the other failed, though it gained `joined` and lost nobody but `left`.
spec fn is_sunk_by_swap(won: Minute, lost: Minute, left: Seat, joined: Seat) -> Bool {
  won.passed
    and not lost.passed
    and includes(won.supporters, left)
    and not includes(won.supporters, joined)
    and includes(lost.supporters, joined)
    and every seat: Seat {
      if includes(won.supporters, seat) and seat != left { includes(lost.supporters, seat) }
    }
}

// Finds two motions that show at a glance that one councilor has more votes than another. The
// first passed, and the second failed though it had `lighter` in place of `heavier` and lost
// nobody else. Subtler comparisons are left to the player, since they're the game.
pub fn evidence_of_rank(minutes: [Minute], heavier: Seat, lighter: Seat) -> Evidence? {
  claim every held: Weights {
    every threshold: Int {
      if result is not none and fits(held, threshold, minutes) { held[heavier] > held[lighter] }
    }
  }

  // The two motions that are cited show it by themselves, without the rest of the minutes.
  claim if result is some(cited) {
    minutes.get(cited.pass) is some(first)
      and minutes.get(cited.failure) is some(second)
      and is_sunk_by_swap(first, second, heavier, lighter)
      and every held: Weights {
        every threshold: Int {
          if passes(held, threshold, first.supporters)
              and not passes(held, threshold, second.supporters) {
            held[heavier] > held[lighter]
          }
        }
      }
  }

  // No such pair is overlooked, whichever was put first.
  claim if result is none {
    every first in minutes {
      every second in minutes { not is_sunk_by_swap(first, second, heavier, lighter) }
    }
  }

  for pass, won in minutes {
    for failure, lost in minutes {
      if won.passed
          and not lost.passed
          and is_swap(won.supporters, lost.supporters, heavier, lighter) {
        return Evidence { pass, failure }
      }
    }
  }

  none
}

// Whether `joined` is new to the second group, and nobody but `left` is missing from it.
fn is_swap(first: Coalition, second: Coalition, left: Seat, joined: Seat) -> Bool {
  claim every held: Weights {
    if result {
      tally(held, second) >= tally(held, first) - held[left] + held[joined]
    }
  }

  includes(first, left)
    and not includes(first, joined)
    and includes(second, joined)
    and seats.all(seat => seat == left or includes(second, seat) or not includes(first, seat))
}
