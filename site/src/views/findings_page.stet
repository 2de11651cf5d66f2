// The notebook's page of what has been exposed.
import ../cast { full_name, listed }
import ../game
import ../gossip
import ../rules/coalition { seats }

pub view FindingsPage() {
  <ul class="findings">
    for at, finding in game.exposed key at {
      <li class="exposed">
        <strong>"{gossip.headline(finding)} "</strong>{gossip.explanation(finding)}
      </li>
    }
    for seat in seats {
      lighter = gossip.outweighed(game.minutes, seat)
      if not lighter.is_empty() {
        <li><strong>{full_name(seat)}</strong>" outweighs {listed(lighter)}."</li>
      }
    }
  </ul>
  <p class="advice">
    "To find someone essential, leave them out of a large group. To compare two councilors, take a "
    "group that passed and swap one for the other."
  </p>
}
