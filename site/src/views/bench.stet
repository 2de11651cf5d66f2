// The bench, where the player wins councilors over.
import ../cast { full_name, seated_at }
import ../game
import ../gossip
import ../rules/coalition { Seat, includes, seats }
import ./portrait { Portrait }

pub view Bench() {
  <div class="bench" role="group" aria-label="Supporters">
    for seat in seats { <Member seat={seat}/> }
  </div>
}

view Member(seat: Seat) {
  live is_backing = includes(game.supporters, seat)

  <button
    class="plain member"
    aria-label={full_name(seat)}
    aria-pressed={@is_backing}
    on.click={game.toggle(seat)}
  >
    <Portrait seat={seat} is_backing={@is_backing}/>
    <span class="panel">
      <span class="nameplate">
        <small>"{seated_at(seat).style} "</small>
        <span class="surname">{seated_at(seat).surname}</span>
      </span>
      if gossip.label(game.exposed, seat) is some(label) { <span class="reputation">{label}</span> }
    </span>
  </button>
}
