// Where the player asks favors of the clerk, and sees what they cost.
import icons { Icon }
import ../game
import ./notebook
import ./spending_button { SpendingButton }
import ./terms { Terms }

pub view Favors() {
  <div class="favors" role="group" aria-label="Favors of the clerk">
    if not game.is_sworn {
      <SpendingButton
        class="favor"
        aria-describedby="favor-terms"
        disabled={not game.has_motions}
        on.click={game.ask_for_motion()}
      >
        <Icon name={icons.lightbulb}/>"Suggest a motion"
      </SpendingButton>
      <button class="favor" aria-describedby="favor-terms" on.click={await notebook.turn_to_grid()}>
        <Icon name={icons.search}/>"Look into a councilor…"
      </button>
    }
    <p><Terms id="favor-terms" is_announced={true}/></p>
  </div>
}
