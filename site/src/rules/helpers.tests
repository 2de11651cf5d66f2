import ./charter { Charter }
import ./clerk { Minute }
import ./coalition { Coalition, nobody, toggled }
import ./voting { Weights, passes }

// The coalition of the councilors with these initials, from A to G.
pub fn group(initials: Str) -> Coalition {
  var found: Coalition = nobody
  for initial in initials.bytes { found = toggled(found, Int(initial - 'A')) }

  found
}

pub fn passed(initials: Str) -> Minute { Minute { supporters: group(initials), passed: true } }
pub fn failed(initials: Str) -> Minute { Minute { supporters: group(initials), passed: false } }

// Newcomer 1, where Ashby to Gupta hold `first_secret`.
pub const first_charter = Charter { brass: [1, 3, 6, 7, 10, 11, 19], threshold: 42 }
pub const first_secret: Weights = [3, 10, 1, 11, 6, 7, 19]

// The minutes of Newcomer 1 after these motions.
pub fn minutes_of(motions: [Coalition]) -> List<Minute> {
  motions.map(supporters => Minute { supporters, passed: passes(first_secret, 42, supporters) })
}
