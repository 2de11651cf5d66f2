// Where the player hands out the weights, and hears whether they fit.
import ../cast { full_name, initial, seated_at, surnames }
import ../game
import ../oath
import ../rules/coalition { Seat, seats }
import ../rules/voting { Weight }
import ./brass { BrassWeight }
import ./portrait { Cameo }

// A move takes two clicks, in either order: a weight and a councilor, or two councilors to swap.
type Pick = weight(Weight) | councilor(Seat)

pub view Worksheet() {
  var picked: Pick? = none
  tested claim @picked is none or not game.is_sworn

  // The oath may be taken in another tab, so this isn't left to its button.
  task drop_pick {
    run while game.is_sworn

    @picked = none
  }

  fn choose(second: Pick) {
    match (@picked, second) {
      (some(:weight(votes)), :councilor(seat)) | (some(:councilor(seat)), :weight(votes)) =>
        game.hand_weight(seat, votes)
      (some(:councilor(a)), :councilor(b)) => game.swap_guesses(a, b)
      else => if @picked != second {
        @picked = second
        return
      }
    }

    @picked = none
  }

  // Typing or clicking in a field gives up a move. Its focus doesn't, since Tab passes through.
  fn write(seat: Seat, entry: Str) {
    @picked = none
    game.pencil_in(seat, entry)
  }

  <fieldset
    class="worksheet"
    aria-label="Your weights"
    disabled={game.is_sworn}
    on.keydown.escape={@picked = none}
  >
    <h2>"Your weights"</h2>
    <div class="tray">
      for votes in game.charter.brass {
        <button
          class="plain"
          class.used={game.penciled.holder(votes) is not none}
          aria-label="Weight of {votes}"
          aria-pressed={@picked == :weight(votes)}
          on.click={choose(:weight(votes))}
        >
          <BrassWeight votes={votes}/>
        </button>
      }
    </div>
    <div class="guesses">
      for seat in seats {
        <div>
          <button
            class="plain"
            aria-label="Weigh {full_name(seat)}"
            aria-pressed={@picked == :councilor(seat)}
            on.click={choose(:councilor(seat))}
          >
            <Cameo seat={seat}/>
            <span class="name">{seated_at(seat).surname}</span>
            <span class="initial">{initial(seat)}</span>
          </button>
          <input
            id="votes-{seat}"
            inputmode="numeric"
            placeholder="?"
            aria-label="Votes of {full_name(seat)}"
            aria-invalid={game.penciled.unreadable().has(seat)}
            value={game.penciled.entries[seat]}
            on.click={@picked = none}
            on.input={write(seat, value)}
          />
        </div>
      }
    </div>
    if game.tonight.mistakes is some(mistakes) {
      <Verdict mistakes={mistakes}/>
    } else {
      <Assessment/>
      <button
        class="primary"
        disabled={game.penciled.complete() is none}
        on.click={await oath.offer()}
      >
        "Swear to these"
      </button>
    }
  </fieldset>
}

view Verdict(mistakes: Int) {
  <p class="assessment">
    if mistakes == 0 {
      <b class="right">"Sworn, and right about all 128 coalitions."</b>
    } else {
      <b class="wrong">"Sworn, and wrong about {mistakes} of the 128 coalitions."</b>
    }
  </p>
}

view Assessment() {
  live unreadable = game.penciled.unreadable().map(seat => "{seated_at(seat).surname}")

  <p class="assessment" role="status">
    if not @unreadable.is_empty() {
      <b class="wrong">"What’s written for {cast.listed(@unreadable)} can’t be read. "</b>
      "A weight is a whole number from 0 to 999. "
    }
    match game.standing {
      :unfinished => if @unreadable.is_empty() {
        "Pick a weight, then a face, or type any whole number. Pick two faces to swap them."
      }
      :against_minutes([only]) => <b class="wrong">"These contradict motion {only}."</b>
      :against_minutes(numbers) => <b class="wrong">
        "These contradict motions {cast.listed(numbers.map(number => "{number}"))}."
      </b>
      :against_ruling(group) => <b class="wrong">
        "These go against the clerk’s ruling on {surnames(group)}."
      </b>
      :plausible => "These fit so far, with {game.open_count.with_noun("coalition", "coalitions")} still unknown."
      :certain => <b class="right">"These decide all 128 coalitions correctly."</b>
    }
  </p>
}
