import ./clerk { Minute }
import ./coalition { Coalition, nobody, toggled }

// The coalition of the councilors with these initials, from A to G.
pub fn group(initials: Str) -> Coalition {
  var found: Coalition = nobody
  for initial in initials.bytes { found = toggled(found, Int(initial - 'A')) }

  found
}

pub fn passed(initials: Str) -> Minute { Minute { supporters: group(initials), passed: true } }
pub fn failed(initials: Str) -> Minute { Minute { supporters: group(initials), passed: false } }
