// What the favors have cost so far, as both the desk and the grid say it.
import ../game

// `id` names the part that describes a favor's button. That leaves out the notice, and only one
// place announces it, so that a screen reader says it once.
pub view Terms(id: HtmlName, is_announced: Bool = false) {
  <span id={id}>
    <b class="favor-count">
      "{game.tonight.favors.size.with_noun("favor", "favors")} asked "
      "({game.tonight.spent()} spent in all). "
    </b>
    if not game.is_sworn and not game.is_pace_out_of_reach {
      "Each takes no time, but counts as a motion against par."
    }
  </span>
  if not game.is_sworn {
    <em class="pace-notice" role={if is_announced { "status" } else { none }}>
      if game.is_pace_out_of_reach {
        "The pace is out of reach, so ask as many favors as you like."
      }
    </em>
  }
}
