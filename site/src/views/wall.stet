// The wall behind the bench, with the charter, the window and the clock.
import ../agenda
import ../game
import ./brass { BrassWeight }
import ./rose_window { RoseWindow }

pub view Wall() {
  <div class="wall">
    <Notice/>
    <RoseWindow/>
    <TownClock motions_left={game.tonight.motions_left}/>
  </div>
}

view Notice() {
  <section class="charter paper">
    <h2 class="caption">"The town charter"</h2>
    <p class="threshold">"A motion needs " <strong>"{game.charter.threshold} votes"</strong></p>
    <ul>
      for votes in game.charter.brass { <li><BrassWeight votes={votes}/></li> }
    </ul>
    <p class="terms">
      "Each councilor holds one of these weights"
      if game.tonight.level.spare_weights > 0 { ", and one is left over" }
      ". Mice have eaten the names."
    </p>
  </section>
}

view TownClock(motions_left: Int) {
  live time = agenda.minutes_since_noon(motions_left)

  <figure class="clock" class.late={motions_left <= 3}>
    <svg viewBox="-50 -50 100 100" aria-hidden="true">
      <circle r="48" fill="#5a3822" stroke="#84562f" stroke-width="3"/>
      <circle r="40" fill="#f6ecd4" stroke="#e2b653" stroke-width="2"/>
      for hour in 1..12 {
        <path d="M0-36v{if hour % 3 == 0 { 7 } else { 3 }}" transform="rotate({hour * 30})"/>
      }
      <text y="-26">"XII"</text>
      <path class="hand hours" d="M0 4v-23" style.rotate="{@time / 2}deg"/>
      <path class="hand minutes" d="M0 6v-31" style.rotate="{@time * 6}deg"/>
      <circle r="3" fill="#b5852a"/>
    </svg>
    <figcaption>
      <strong>{agenda.time_text(motions_left)}</strong>
      if game.is_sworn {
        <span class="over">"The motions are over"</span>
      } else {
        <span>"{motions_left.with_noun("motion", "motions")} left"</span>
      }
    </figcaption>
  </figure>
}
