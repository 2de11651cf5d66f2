// Links that let a friend play the same charter.
import browser
import router
import ./game
import ./question
import ./rules/puzzle { Level, Number }

pub fn link() -> Text {
  "{window.location.origin}/?level={game.tonight.level.name}&charter={game.tonight.number}"
}

fn invited() -> (Level, Number)? {
  level = try Level.from_name(try router.query("level"))
  number = try (try router.query("charter")).to_int()
  (level, try Number.of(number))
}

// Opens the charter that the address names, if any. The address is then cleared, so that a reload
// doesn't ask again.
pub fn follow() {
  (level, number) = invited() else return

  // If another tab changes the sitting meanwhile, the link is considered afresh.
  while level != game.tonight.level or number != game.tonight.number {
    match await may_abandon() {
      :yes => accept(level, number)
      :no => break
      :lapsed => continue
    }
  }

  router.replace("/")
}

// This has a name so that app.stet can claim when it's called.
fn accept(level: Level, number: Number) { game.begin(level, number) }

fn may_abandon() -> question.Answer {
  claim if result == :yes and old game.is_under_way { question.ask returned :yes }

  if not game.is_under_way { return :yes }
  await question.ask(
    "Open the charter in this link?",
    detail: "That abandons the sitting that you’ve begun.",
    accept: "Open it",
    decline: "Keep my sitting",
  )
}
