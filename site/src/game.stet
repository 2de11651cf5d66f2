// The page's state, and everything that the player can do to it.
import ./rules/coalition { Coalition, Seat, nobody, toggled }

// The councilors whose paddles are up.
pub var supporters: Coalition = nobody

pub fn toggle(seat: Seat) { @supporters = toggled(@supporters, seat) }
