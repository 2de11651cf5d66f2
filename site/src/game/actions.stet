// What the player can do in a sitting. Whatever has to be saved goes through `play`.
part of game

pub fn gather(group: Coalition) {
  @picked = group
  @news = none
  @suggested = none
  @reply = none
  @recruit = none
}

pub fn toggle(seat: Seat) {
  gather(toggled(@supporters, seat))
  if includes(@supporters, seat) and not @is_sworn { @recruit = seat }
}

// The paddles stay up afterward, since the next experiment is often one swap away.
pub fn put_motion() {
  if not @can_put_motion { return }
  (group, open_before, exposed_before) = (@supporters, @open_count, @exposed)
  odds = @clerk.odds(group)
  if play(:put_motion(group)) == :lapsed { return }

  // Saving may have brought in another tab's notes, which lowers the paddles.
  gather(group)
  @news = News {
    passed: @minutes[@minutes.size - 1].passed,
    odds,
    panes_lit: open_before - @open_count,
    discoveries: @exposed.filter(finding => not exposed_before.has(finding)),
  }
}

pub fn ask_for_motion() {
  if not @has_motions or play(:ask(:suggestion(@minutes.size))) == :lapsed { return }
  suggestion = @clerk.suggestion() else panic("a motion is open, so there's one to suggest")
  gather(suggestion.group)
  @suggested = suggestion.odds
}

pub fn look_into(seat: Seat) {
  favors_before = @tonight.favors.size
  if @is_sworn or play(:ask(:inquiry(seat))) == :lapsed { return }
  @reply = Reply { seat, was_charged: @tonight.favors.size > favors_before }
}

pub fn pencil_in(seat: Seat, entry: Str) { play(:pencil_in(seat, entry)) }

pub fn swap_guesses(a: Seat, b: Seat) { play(:swap_guesses(a, b)) }

pub fn hand_weight(seat: Seat, votes: Weight) { play(:hand_weight(seat, votes)) }

// The move says which way it goes, so that two tabs that cross one square don't cancel out.
pub fn toggle_cross(square: Square) {
  play(if @crosses.has(square) { :restore(square) } else { :cross_out(square) })
}

pub fn swear(proposal: Weights) -> Outcome {
  outcome = play(:swear(proposal))
  gather(nobody)
  outcome
}

pub fn put_bill() {
  if @can_put_bill { play(:put_bill(@supporters)) }
}
