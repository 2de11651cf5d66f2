// Draws up every numbered puzzle, which shows that the search for each one ends, and that each is
// still what its link has always given.
import codec
import json
import sha256
import /site/src/rules/puzzle { Level, draw_up, last_number }

// The start of the SHA-256 of each level's puzzles, as they were first published.
table published(level: Level) -> Str {
  :newcomer => "5d11ce08a111f321"
  :old_hand => "949305a4ff92c250"
  :whip     => "3529ebdb16302dd1"
}

fn main() -> u8 {
  var status: u8 = 0
  for level in Level.all {
    puzzles = List.filled_by(last_number, at => draw_up(level, at + 1))
    pars = puzzles.map(drawn => drawn.par).sorted()
    Console.print("{level.title}: par is from {pars[0]} to {pars[last_number - 1]} motions")
    fingerprint = codec.hex(sha256.sha256(json.encode(puzzles))[..8])
    if fingerprint != published(level) {
      Log.line("{level.title}: some links now give other puzzles ({fingerprint})")
      status = 1
    }
  }

  status
}
