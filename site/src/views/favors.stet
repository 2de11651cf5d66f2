// Where the player asks favors of the clerk, and sees what they cost.
import icons { Icon }
import ../game
import ./notebook

pub view Favors() {
  <div class="favors" role="group" aria-label="Favors of the clerk">
    if not game.is_sworn {
      <button
        aria-describedby="favor-terms"
        disabled={not game.has_motions}
        on.click={game.ask_for_motion()}
      >
        <Icon name={icons.lightbulb}/>"Suggest a motion"
      </button>
      <button aria-describedby="favor-terms" on.click={await notebook.turn_to_grid()}>
        <Icon name={icons.search}/>"Look into a councilor…"
      </button>
    }
    <p id="favor-terms"><Terms/></p>
  </div>
}

pub view Terms() {
  <b class="favor-count">
    "{game.tonight.favors.size.with_noun("favor", "favors")} asked "
    "({game.tonight.spent()} spent in all). "
  </b>
  if not game.is_sworn { "Each takes no time, but counts as a motion against par." }
}
