import ./clerk { Minute }
import ./coalition { Coalition, nobody, toggled }
import ./councils { first_secret }
import ./voting { passes }

// The coalition of the councilors with these initials, from A to G.
pub fn group(initials: Str) -> Coalition {
  var found: Coalition = nobody
  for initial in initials.bytes { found = toggled(found, Int(initial - 'A')) }

  found
}

pub fn passed(initials: Str) -> Minute { Minute { supporters: group(initials), passed: true } }
pub fn failed(initials: Str) -> Minute { Minute { supporters: group(initials), passed: false } }

// The minutes of Newcomer 1 after these motions.
pub fn minutes_of(motions: [Coalition]) -> List<Minute> {
  motions.map(supporters => Minute { supporters, passed: passes(first_secret, 42, supporters) })
}
