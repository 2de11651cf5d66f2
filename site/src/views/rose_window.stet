// The rose window, in which a coalition's pane lights up once its result is settled.
import ../cast { surnames }
import ../game
import ../rules/clerk { Ruling }
import ../rules/coalition { coalition_count }
import ../tracery { Pane }

live panes = tracery.panes()

table meaning(ruling: Ruling) -> Str {
  :must_pass => "pass"
  :must_fail => "fail"
  :open      => "unknown"
}

pub view RoseWindow() {
  <figure class="window">
    <svg
      viewBox="-106 -106 212 212"
      role="img"
      aria-label="A window with a pane for each of the {coalition_count} coalitions"
    >
      <circle class="stone" r="102.5"/>
      for pane in @panes { <Glass pane={pane}/> }
      for pane in @panes if pane.group == game.supporters and pane.ring > 0 {
        <path class="chosen" d={pane.outline}/>
      }
    </svg>
    <figcaption>
      <span class="wide-only">"Coalitions:"</span>
      for ruling in [Ruling.must_pass, Ruling.must_fail, Ruling.open] {
        <span class="key key-{ruling.name}">
          "{game.rulings.count(it => it == ruling)} {meaning(ruling)}"
        </span>
      }
    </figcaption>
  </figure>
}

// Panes aren't tab stops, since the bench reaches every coalition, and N finds the open ones.
view Glass(pane: Pane) {
  live ruling = game.rulings[pane.group]

  <path
    class="pane pane-{@ruling.name} tint-{pane.group % 3}"
    role="presentation"
    d={pane.outline}
    data-tip="{surnames(pane.group)}: {meaning(@ruling)}"
    style.animation-delay="{pane.ring * 70}ms"
    on.click={game.gather(pane.group)}
  />
}
