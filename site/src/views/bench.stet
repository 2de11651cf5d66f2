// The bench, where the player wins councilors over.
import ../agenda { guineas }
import ../cast { full_name, seated_at }
import ../game
import ../gossip
import ../quips { quip }
import ../rules/coalition { Seat, includes, seats }
import ./brass { BrassWeight }
import ./portrait { Portrait }

pub view Bench() {
  <div class="bench" role="group" aria-label="Supporters">
    for seat in seats { <Member seat={seat}/> }
  </div>
}

view Member(seat: Seat) {
  live is_backing = includes(game.supporters, seat)

  <button
    class="plain member"
    aria-label={full_name(seat)}
    aria-pressed={@is_backing}
    aria-describedby="note-{seat}"
    disabled={game.report is not none}
    on.click={game.toggle(seat)}
  >
    <Portrait seat={seat} is_backing={@is_backing}/>
    if game.recruit == seat {
      <span class="quip seat-{seat}">{quip(seated_at(seat), game.minutes.size)}</span>
    }
    <span class="panel">
      if game.penciled.guess(seat) is some(votes) {
        <span class="guess"><BrassWeight votes={votes}/></span>
      }
      <span class="nameplate">
        <small>"{seated_at(seat).style} "</small>
        <span class="surname">{seated_at(seat).surname}</span>
      </span>
      <span class="note" id="note-{seat}">
        if game.tonight.prices is some(prices) {
          <span class="price">{guineas(prices[seat])}</span>
        }
        if gossip.label(game.exposed, seat) is some(label) {
          <i class="reputation">{label}</i>
        }
      </span>
    </span>
  </button>
}
