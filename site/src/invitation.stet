// Links that let a friend play the same charter.
import browser
import router
import ./game
import ./mishap
import ./question
import ./rules/puzzle { Level, Number }

pub fn link() -> Text {
  "{window.location.origin}/?level={game.tonight.level.name}&charter={game.tonight.number}"
}

pub type Link = absent | unreadable | to_charter(Level, Number)

fn read_link(level_text: Text?, charter_text: Text?) -> Link {
  // A broken link is never mistaken for no link.
  claim (result == :absent) == (level_text is none and charter_text is none)

  // The link that the paper offers always names its puzzle.
  claim every named: Level {
    every numbered: Number {
      if level_text == named.name and charter_text == "{numbered}" {
        result == :to_charter(named, numbered)
      }
    }
  }

  // Nothing is guessed, so the whole of each part has to name the puzzle.
  claim if result is :to_charter(named, numbered) {
    level_text == named.name and charter_text is some(digits) and digits.to_int() == numbered
  }

  if level_text is none and charter_text is none { return :absent }
  (some(name), some(charter)) = (level_text, charter_text) else return :unreadable
  level = Level.from_name(name) else return :unreadable
  written = charter.to_int() else return :unreadable
  number = Number.of(written) else return :unreadable
  :to_charter(level, number)
}

// Opens the charter that the address names, or says that it can't. The address is then cleared, so
// that a reload doesn't ask or complain again.
pub fn follow() {
  match read_link(router.query("level"), router.query("charter")) {
    :absent => return
    :unreadable => report_unreadable_link()
    :to_charter(level, number) => await consider(level, number)
  }

  router.replace("/")
}

// This is worded to stay true if a new council is begun before it's dismissed.
fn report_unreadable_link() {
  claim never uses Storage.set

  shown = "{game.tonight.level.title}, charter {game.tonight.number}"
  mishap.report("That link couldn’t be read, so the page opened at {shown} instead.")
}

fn consider(level: Level, number: Number) {
  // If another tab changes the sitting meanwhile, the link is considered afresh.
  while level != game.tonight.level or number != game.tonight.number {
    match await may_abandon() {
      :yes => accept(level, number)
      :no => break
      :lapsed => continue
    }
  }
}

// This has a name so that app.stet can claim when it's called.
fn accept(level: Level, number: Number) { game.begin(level, number) }

fn may_abandon() -> question.Answer {
  claim if result == :yes and old game.is_under_way { question.ask returned :yes }

  if not game.is_under_way { return :yes }
  await question.ask(
    "Open the charter in this link?",
    detail: "That abandons the sitting that you’ve begun.",
    accept: "Open it",
    decline: "Keep my sitting",
  )
}
