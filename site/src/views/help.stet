// The rules, for a first visit.
import widgets/dialog

pub view Help(on.close) {
  <dialog.Dialog class="help" aria-label="How to play" on.close={on.close()}>
    <h2 tabindex="-1" autofocus>"Standing orders"</h2>
    <p>
      "Under a forgotten charter, these seven hold different numbers of votes. A motion passes when "
      "its supporters’ votes reach the threshold. You have until midnight to learn who holds what."
    </p>
    <ol>
      <li>
        <b>"Put silly motions. "</b>
        "Pick supporters and call the vote, which takes ten minutes. If earlier results already "
        "settle it, the clerk tells you for free."
      </li>
      <li>
        <b>"Watch the window. "</b>
        "It has a pane for each of the 128 possible coalitions, with larger ones farther out. Gold "
        "ones pass and red ones fail. Pick a blue one to gather a group that’s still in doubt."
      </li>
      <li>
        <b>"Swear to your weights. "</b>
        "Try numbers in your notebook, which adds up the minutes for you. Any whole numbers that "
        "decide all 128 coalitions as the charter does are correct."
      </li>
      <li>
        <b>"Pass the real bill. "</b>
        "Now each councilor has a price. Buy the cheapest coalition that wins."
      </li>
    </ol>
    <p class="wide-only">
      <kbd>"A"</kbd>" to "<kbd>"G"</kbd>" pick councilors, "<kbd>"X"</kbd>" clears them, "
      <kbd>"N"</kbd>" picks the next blue pane, and "<kbd>"V"</kbd>" calls the vote."
    </p>
    <footer><button class="primary" on.click={on.close()}>"Hear, hear"</button></footer>
  </dialog.Dialog>
}
