// Steps that the page tests share. A first visit gets Newcomer 1, which is in rules/councils.tests.
import test_tabs { BrowserTab, css, open_blank_tab }

pub const names: List<Text> = [
  "Col. Ashby", "Mrs. Bloom", "Mayor Crumb", "Rev. Dunn", "Lady Eze", "Capt. Finch", "Miss Gupta",
]

// The initials of the councilors whose paddles are up.
pub fn backers(tab: BrowserTab) -> Text {
  tab.texts(css("[aria-pressed=true] .surname")).map(name => "{name.first_bytes(1)}").join("")
}

// Clicks councilors until just those with these initials are in support.
pub fn pick(tab: BrowserTab, initials: Str) {
  current = backers(tab)
  for seat, initial in "ABCDEFG".bytes {
    if initials.has(initial) != current.has(initial) { tab.click(names[seat]) }
  }
}

pub fn vote(tab: BrowserTab, initials: Str) {
  pick(tab, initials)
  tab.click("Call the vote")
}

pub fn vote_each(tab: BrowserTab, motions: [Text]) {
  for initials in motions { vote(tab, initials) }
}

// Puts this many motions, each with the next group that's in doubt.
pub fn vote_by_keys(tab: BrowserTab, count: Int) {
  for _ in 0..count {
    for key in ["n", "v"] { tab.press(key) }
  }
}

pub fn speech(tab: BrowserTab) -> Text { tab.texts(css(".speech")).join("") }

// What the desk says of the favors: the counts, and then any `cost` or notice.
pub fn terms(tab: BrowserTab) -> Text { tab.texts(css(".favors p")).join("") }

pub const cost = "Each takes no time, but counts as a motion against par."

// The number that the terms begin with.
pub fn favors(tab: BrowserTab) -> Int {
  terms(tab).cut(' ').0.to_int() else panic("there's no count")
}

// The desk and the grid have to say the same.
pub fn expect_terms(tab: BrowserTab, words: Str) {
  expect terms(tab) == words and tab.texts(css("#grid .note")) == [terms(tab)]
}

// Crosses out a square of the grid, or restores it.
pub fn cross(tab: BrowserTab, surname: Str, votes: Int) {
  tab.click(css(".square[aria-label^='Cross out {votes} for'][aria-label*='{surname}']"))
}

// The grid's squares that match a selector, as in "A3 G19".
fn squares(tab: BrowserTab, selector: Str) -> Text {
  var found = List<Text>()
  brass = tab.texts(css(".weight-grid .weight"))
  expect brass.size >= 7
  for seat, name in names {
    row = ".square{selector}[aria-label*='{name}']"
    if tab.count(css(row)) == 0 { continue }
    for votes in brass {
      if tab.count(css("{row}[aria-label*=' {votes} for']")) == 1 {
        found.push("{"ABCDEFG"[seat..seat + 1]}{votes}")
      }
    }
  }

  found.join(" ")
}

pub fn crosses(tab: BrowserTab) -> Text { squares(tab, "[aria-pressed=true]") }

// A strike or a flag has to be both drawn and named.
pub fn strikes(tab: BrowserTab) -> Text { marked(tab, ".strike", "struck by the clerk") }

pub fn flags(tab: BrowserTab) -> Text { marked(tab, ".flag", "unproven") }

fn marked(tab: BrowserTab, drawing: Str, words: Str) -> Text {
  found = squares(tab, ":has({drawing})")
  expect found == squares(tab, "[aria-label$='{words}']")
  found
}

// What the page is saying about things that have gone wrong, without the buttons or their keys.
pub fn messages(tab: BrowserTab) -> List<Text> { tab.texts(css(".toast > :not(button, kbd)")) }

// Each row of a table, with a space between its cells.
pub fn rows(tab: BrowserTab, selector: Str) -> List<Text> {
  width = tab.count(css("{selector} th"))
  var found = List<Text>()
  for cells in tab.texts(css("{selector} td")).chunks(width) { found.push(cells.join(" ")) }

  found
}

pub fn write_weights(tab: BrowserTab, weights: [Int]) {
  for seat, votes in weights { tab.type("Votes of {names[seat]}", "{votes}") }
}

pub fn written_weights(tab: BrowserTab) -> List<Text> {
  names.map(name => tab.value("Votes of {name}"))
}

pub fn swear(tab: BrowserTab, weights: [Int]) {
  write_weights(tab, weights)
  tab.click("Swear to these")
  tab.click("I so swear")
}

// At each width, every one of the parts is inside the frame, and nothing scrolls sideways.
pub fn expect_to_fit(tab: BrowserTab, frame: Str, parts: Str) {
  for width in [320, 375, 431, 432, 672, 1056, 1280] {
    tab.resize(width, 800)
    outer = tab.bounding_box(css(frame))
    boxes = tab.bounding_boxes(css("{frame} :is({parts})"))
    expect not boxes.is_empty() and 0.0 <= outer.x <= F64(width) - outer.width
    expect boxes.all(box => outer.x <= box.x <= outer.x + outer.width - box.width)
    expect not tab.overflows_horizontally(css("html, {frame}, {frame} :is({parts})"))
  }
}

// Swears, puts the bill and opens the paper.
pub fn finish(tab: BrowserTab, weights: [Int], bought: Str) {
  swear(tab, weights)
  pick(tab, bought)
  tab.click("Put the bill")
  tab.click("Read the Gazette")
}

// Begins this charter, at the level that's being played.
pub fn begin_council(tab: BrowserTab, number: Int) {
  tab.click("New council")
  tab.type(css("dialog input"), "{number}")
  tab.click("Begin")
}

pub fn saved_text(tab: BrowserTab) -> Text {
  tab.stored(:local, "sitting") else panic("nothing was saved")
}

// Writes the save, as another tab would.
pub fn store_save(tab: BrowserTab, text: Str, is_heard: Bool = true) {
  tab.store(:local, "sitting", text, is_heard: is_heard)
}

// Goes to an address, takes some steps there, and presses Back. A browser then wakes the old page
// as it was left, and that hears only of the last save. A test's own `back` would load it afresh.
pub fn go_and_come_back(tab: BrowserTab, address: Str, steps: fn(BrowserTab)) {
  away = open_blank_tab(browser: "away")
  store_save(away, saved_text(tab))
  away.visit(address)
  steps(away)
  store_save(tab, saved_text(away))
  away.close()
}
