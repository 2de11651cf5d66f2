import test_tabs { BrowserTab, css, open_tab, role }
import ./playing {
  backers, cost, crosses, names, pick, saved_text, speech, store_save, strikes, terms, vote,
  vote_each, write_weights,
}
import ./rules/councils { first_secret, settling_motions }

with test_tabs

// What's saved but for the notebook, which is all that can't be undone.
fn sitting_in(save: Str) -> Text { save.cut_text(`"draft"`).0 }

// The buttons that Tab stops at, by name.
fn tab_stops(tab: BrowserTab) -> List<Text> {
  var found = List<Text>()
  tab.focus("How to play")
  loop {
    if tab.count(css("button:focus")) == 1 {
      name = tab.name_of(css("button:focus"))
      if found.has(name) { return found }
      found.push(name)
    }

    tab.press("tab")
  }
}

test "the keys do what the help says, except while it's open or a field is in use" {
  tab = open_tab("/")
  tab.click("How to play")
  tab.press("a")
  tab.click("Hear, hear")
  for letter in ["b", "e", "f", "g", "v", "v"] { tab.press(letter) }
  expect backers(tab) == "BEFG" and tab.is_visible("17 motions left")
  expect speech(tab).contains("That lights 11 panes")
  tab.press("x")
  tab.press_in("Votes of Lady Eze", "c")
  expect backers(tab) == ""
}

test "holding A a little too long still picks Ashby" {
  tab = open_tab("/")
  tab.key_down("a")
  tab.key_repeat("a")
  tab.key_up("a")
  expect backers(tab) == "A"
}

test "every shortcut does the same when it's held as when it's tapped" {
  set_time_limit(2m)
  (tapped, held) = (open_tab("/"), open_tab("/", browser: "slow typist"))

  // This leaves an open motion once all seven councilors have changed sides.
  for tab in [tapped, held] { pick(tab, "ACD") }
  for command in commands() {
    tapped.press(command.keys)
    held.key_down(command.keys)
    held.key_repeat(command.keys)
    held.key_up(command.keys)
    expect held.screen() == tapped.screen()
  }

  expect held.is_visible("17 motions left")
}

test "a key gathers a group that's still in doubt, as a click on a blue pane does" {
  tab = open_tab("/")
  vote_each(tab, ["DEFG", "ABDG"])
  tab.press("n")
  expect speech(tab).starts_with("This could go either way.")
}

test "N visits each blue pane once before it comes round, and does nothing if there are none" {
  set_time_limit(3m)
  tab = open_tab("/")
  for initials in settling_motions {
    var visited = Set<Text>()
    for _ in 0..tab.count(css(".pane-open")) {
      tab.press("n")
      expect tab.is_enabled("Call the vote") and not visited.has(backers(tab))
      visited.add(backers(tab))
    }

    vote(tab, initials)
  }

  tab.press("n")
  expect backers(tab) == "BCEFG" and tab.is_visible("15 motions left")
}

test "Space and Enter after a vote by V don't ask for another suggestion" {
  set_time_limit(2m)
  tab = open_tab("/")
  tab.click("Suggest a motion")
  expect backers(tab) == "ABCDE"
  for stroke in ["v", "space", "enter"] {
    tab.press(stroke)
    expect terms(tab) == "1 favor asked (2 spent in all). {cost}"
    expect tab.texts(css(".result")) == ["Failed"]
  }

  toward = each("tab", "shift+tab")
  while not tab.is_focused("Suggest a motion") { tab.press(toward) }
  tab.press("space")
  expect backers(tab) == "ABCDF" and terms(tab) == "2 favors asked (3 spent in all). {cost}"
  tab.press("v")
  expect tab.texts(css(".result")) == ["Failed", "Failed"]
}

test "Space after a vote by V doesn't repeat an inquiry that was fruitless" {
  set_time_limit(2m)
  tab = open_tab("/")
  for target in ["Grid", "Look into Rev. Dunn"] { tab.click(target) }
  expect tab.has_text(css("#grid-remark"), "There’s no charge.")
  for stroke in ["d", "e", "f", "g", "v", "space"] { tab.press(stroke) }
  expect tab.texts(css(".stamp")) == ["Passed"]
    and terms(tab) == "0 favors asked (1 spent in all). {cost}"
  expect strikes(tab) == "" and crosses(tab) == ""
  if each(true, false) {
    tab.click("Look into Rev. Dunn")
  } else {
    while not tab.is_focused(role(:button, "Look into Rev. Dunn")) { tab.press("tab") }
    tab.press("enter")
  }

  expect strikes(tab) == "D1" and terms(tab) == "1 favor asked (2 spent in all). {cost}"
}

test "wherever the focus was at a vote, Space and Enter then do nothing that can't be undone" {
  set_time_limit(5m)
  is_own_vote = each(true, false)
  tab = open_tab("/")
  write_weights(tab, first_secret)
  tab.click("Grid")
  before = saved_text(tab)

  // After this motion there's something to strike in every row.
  pick(tab, "ABCDEF")

  // Where each councilor has a button, Ashby's stands for them all.
  buttons = tab_stops(tab).filter(button => { not names[1..].any(name => button.contains(name)) })

  expect ["Call the vote", "Suggest a motion", "Look into Col. Ashby"].all(it => buttons.has(it))
  tab.click("Call the vote")
  after = saved_text(tab)
  var culprits = List<Text>()
  for button in buttons {
    store_save(tab, before)
    tab.click("Grid")
    tab.click(css("[data-tip^='Ashby, Bloom, Crumb, Dunn, Eze and Finch:']"))
    tab.focus(button)
    if is_own_vote { tab.press("v") } else { store_save(tab, after) }

    // N puts another motion within reach.
    for stroke in ["n", "space", "enter", "enter", "escape"] { tab.press(stroke) }
    if sitting_in(saved_text(tab)) != sitting_in(after) { culprits.push(button) }
  }

  expect culprits == []
}
