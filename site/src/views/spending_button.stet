// A button that spends a motion or a favor, which a stray key mustn't press.
import ../game

// Each vote, in any tab, changes the key and so replaces the button. The focus then falls to what's
// around it, where Space and Enter do nothing.
pub view SpendingButton(children: view(), ...button) {
  <button key={game.minutes.size} ...>children()</button>
}
