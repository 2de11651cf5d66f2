// The page's state, and everything that the player can do to it.
import json { Json }
import storage
import ./rules/clerk { Clerk }
import ./rules/coalition { Coalition, Seat, nobody, toggled }
import ./rules/puzzle { draw_up }
import ./rules/sitting { Sitting }

data Saved { sitting: Sitting }
Saved is Json

const first_puzzle = draw_up(:newcomer, 1)

live saved = storage.slot(
  "sitting",
  Saved { sitting: Sitting(first_puzzle) },
  on.outside_change: gather(nobody),
)

// The councilors whose paddles are up.
pub var supporters: Coalition = nobody

// This is true from a vote until the player picks other supporters.
pub var has_just_voted = false

pub live tonight = @saved.value.sitting
pub live charter = @tonight.charter()
pub live minutes = @tonight.minutes
pub live advisor = Clerk(@charter, @minutes)
pub live rulings = @advisor.rulings()
pub live can_put_motion = @tonight.motions_left() > 0 and @rulings[@supporters] == :open

pub fn gather(group: Coalition) {
  @supporters = group
  @has_just_voted = false
}

pub fn toggle(seat: Seat) { gather(toggled(@supporters, seat)) }

// The paddles stay up afterward, since the next experiment is often one swap away.
pub fn put_motion() {
  if not @can_put_motion { return }
  group = @supporters
  @saved.change(it => it.sitting.put_motion(group))
  @has_just_voted = true
}
