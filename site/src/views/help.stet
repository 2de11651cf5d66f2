// The rules, for a first visit.
import widgets/dialog

pub view Help(on.close) {
  <dialog.Dialog class="help" aria-label="How to play" on.close={on.close()}>
    <h2 tabindex="-1" autofocus>"Standing orders"</h2>
    <p>
      "Under a forgotten charter, these seven hold different numbers of votes. A motion passes when "
      "its supporters’ votes reach the threshold. You have until midnight to learn who holds what."
    </p>
    <ol>
      <li>
        <b>"Put silly motions. "</b>
        "Pick supporters and call the vote, which takes ten minutes. If earlier results already "
        "settle it, the clerk tells you for free."
      </li>
      <li>
        <b>"Watch the window. "</b>
        "It has a pane for each of the 128 possible coalitions, with larger ones farther out. Gold "
        "ones pass and red ones fail. Pick a blue one to gather a group that’s still in doubt."
      </li>
      <li>
        <b>"Swear to your weights. "</b>
        "Try numbers in your notebook, which adds up the minutes for you. Any whole numbers that "
        "decide all 128 coalitions as the charter does are correct."
      </li>
      <li>
        <b>"Pass the real bill. "</b>
        "Now each councilor has a price. Buy the cheapest coalition that wins."
      </li>
    </ol>
    <h3>"If you’re stuck"</h3>
    <ul>
      <li>
        <b>"Use the grid. "</b>
        "In your notebook, cross out weights that you think a councilor can’t hold. Crosses are free, "
        "and bind nobody."
      </li>
      <li>
        <b>"Ask the clerk to suggest a motion. "</b>
        "He raises the group that splits the possible arrangements most evenly. You needn’t put it."
      </li>
      <li>
        <b>"Ask him to look into a councilor. "</b>
        "He strikes from their row the weights that they can’t hold, keeps it up to date, and flags "
        "any cross there that’s unproven. If he can strike nothing yet, there’s no charge."
      </li>
    </ul>
    <p>
      "You can ask these two favors until the oath. Each takes no time, but counts as a motion "
      "against par, which is how many the clerk would have needed. The star for pace takes a correct "
      "oath, with motions plus favors at most par."
    </p>
    <p>
      "The desk and the grid show how many you’ve spent in all. Once the minutes show that it’s too "
      "many, he says that the pace is out of reach. He doesn’t know the par until the weights are "
      "settled, so you may lose the pace before he can tell."
    </p>
    <p>
      "After each vote he gives that motion’s odds for free, and the morning paper reviews how even "
      "each one was."
    </p>
    <p class="wide-only">
      <kbd>"A"</kbd>" to "<kbd>"G"</kbd>" pick councilors, "<kbd>"X"</kbd>" clears them, "
      <kbd>"N"</kbd>" picks the next blue pane, and "<kbd>"V"</kbd>" calls the vote. "
      "In the grid, the arrow keys move and "<kbd>"Space"</kbd>" crosses out or restores."
    </p>
    <footer><button class="primary" on.click={on.close()}>"Hear, hear"</button></footer>
  </dialog.Dialog>
}
