// Asks the player before a step that can't be undone.
import widgets/dialog
import ./game

// A yes has lapsed if another tab changed the sitting while the question was open.
pub type Answer = yes | no | lapsed

pub fn ask(title: Str, detail: Str, accept: Str, decline: Str) -> Answer {
  claim if result == :yes { dialog.confirm returned true }

  // A yes is for the very sitting that the player was asked about, however long they took.
  claim if result == :yes { game.tonight == old game.tonight }

  asked_about = game.tonight
  is_accepted = await dialog.confirm(title, detail: detail, accept: accept, decline: decline)
  if not is_accepted { return :no }
  if game.tonight == asked_about { :yes } else { :lapsed }
}
