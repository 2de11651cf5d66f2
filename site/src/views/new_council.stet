// The dialog that starts another sitting.
import widgets/dialog
import ../game
import ../rules/puzzle { Level, Number, last_number }

table description(level: Level) -> Str {
  :newcomer => "One councilor is essential, and one has never mattered."
  :old_hand => "You get less time, and no promises about who matters."
  :whip     => "There are eight weights, and nobody knows which one is spare."
}

fn any_number_but(current: Number) -> Number {
  (current + Random.below(last_number - 1)) % last_number + 1
}

pub view NewCouncil(on.close) {
  var level = game.tonight.level
  var number: Number? = any_number_but(game.tonight.number)

  fn begin() {
    chosen = @number else return
    if game.begin(@level, chosen) == :made { on.close() }
  }

  <dialog.Dialog aria-label="Convene a new council" on.close={on.close()}>
    <form on.submit={begin()}>
      <h2>"Convene a new council"</h2>
      <div class="levels" role="group" aria-label="Difficulty">
        for choice in Level.all {
          <button
            type="button"
            class="plain"
            aria-pressed={choice == @level}
            on.click={@level = choice}
          >
            <b>{choice.title}</b>" · {choice.motions} motions"
            <small>{description(choice)}</small>
          </button>
        }
      </div>
      <label>
        "Charter number"
        <input inputmode="numeric" required value={edit @number}/>
        <small>
          "From 1 to {last_number}. The same level and number give everyone the same secret."
        </small>
      </label>
      if game.is_under_way {
        <p class="danger">"This abandons the sitting that you’ve begun."</p>
      }
      <footer>
        <button type="button" on.click={on.close()}>"Cancel"</button>
        <button class="primary" disabled={@number is none}>"Begin"</button>
      </footer>
    </form>
  </dialog.Dialog>
}
