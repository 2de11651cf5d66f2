// Links that let a friend play the same charter.
import browser
import router
import widgets/dialog
import ./game
import ./question
import ./rules/puzzle { Level, Number }

pub fn link() -> Text {
  "{window.location.origin}/?level={game.tonight.level.name}&charter={game.tonight.number}"
}

fn invited() -> (Level, Number)? {
  level = try Level.from_name(try router.query("level"))
  number = try (try router.query("charter")).to_int()
  (level, try Number.of(number))
}

// Opens the charter that the address names, if any. The address is then cleared, so that a reload
// doesn't ask again.
pub fn follow() {
  (level, number) = invited() else return
  is_current = level == game.tonight.level and number == game.tonight.number
  if not is_current and await may_abandon() { accept(level, number) }
  router.replace("/")
}

// This has a name so that app.stet can claim when it's called.
fn accept(level: Level, number: Number) { game.begin(level, number) }

fn may_abandon() -> Bool {
  claim if result and old game.is_under_way { dialog.confirm returned true }

  if not game.is_under_way { return true }
  await question.ask(
    "Open the charter in this link?",
    detail: "That abandons the sitting that you’ve begun.",
    accept: "Open it",
    decline: "Keep my sitting",
  ) == :yes
}
