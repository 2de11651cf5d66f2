import test_tabs { BrowserTab, css, open_blank_tab, open_tab, wait }
import ../playing {
  backers, begin_council, cost, cross, crosses, expect_terms, expect_to_fit, favors, finish, flags,
  speech, strikes, swear, vote, vote_by_keys, vote_each,
}
import ../rules/councils { all_nines, first_secret }

with test_tabs

fn open_grid(address: Str) -> BrowserTab {
  tab = open_tab(address)
  tab.click("Grid")
  tab
}

fn remark(tab: BrowserTab) -> Text { tab.texts(css("#grid-remark")).join("") }

test "crosses are free, are saved, and put a sitting under way until they're all restored" {
  set_time_limit(2m)
  tab = open_grid("/")
  expect tab.count(css(".square")) == 49 and crosses(tab) == ""
  cross(tab, "Gupta", 19)
  cross(tab, "Ashby", 3)
  tab.reload()
  tab.click("Grid")
  expect crosses(tab) == "A3 G19" and favors(tab) == 0 and tab.is_visible("18 motions left")
  expect tab.texts(css(".remaining")) == ["5,040 arrangements fit"]
  tab.visit("/?level=old_hand&charter=42")
  for target in ["Keep my sitting", "Grid"] { tab.click(target) }
  cross(tab, "Gupta", 19)
  expect crosses(tab) == "A3"
  cross(tab, "Ashby", 3)
  tab.visit("/?level=old_hand&charter=42")
  expect tab.is_visible("Old Hand · Charter 42")
}

test "a weight that's crossed out can be sworn to, and then no cross can be changed" {
  set_time_limit(2m)
  tab = open_grid("/")
  cross(tab, "Gupta", 19)
  swear(tab, first_secret)
  expect speech(tab).starts_with("Your weights are correct.")
  for square in ["Cross out 19 for Miss Gupta", "Cross out 1 for Col. Ashby"] {
    tab.press_in(square, "enter")
    expect tab.is_focused(square) and tab.attribute(square, "aria-disabled") == "true"
  }

  expect crosses(tab) == "G19"
}

test "the grid is one stop for Tab, and the arrows go round it" {
  set_time_limit(2m)
  tab = open_grid("/")
  tab.focus("Cross out 1 for Col. Ashby")
  for key in ["up", "left", "down", "right", "right", "space", "end", "right", "enter"] {
    tab.press(key)
  }

  expect crosses(tab) == "B6 B19"
  expect tab.count(css(".square[tabindex='0']")) == 1
    and tab.is_focused(css(".square[tabindex='0']"))
}

test "the clerk takes on a row only if he can strike something, and then keeps it up for free" {
  set_time_limit(2m)
  tab = open_tab("/")
  tab.click("Look into a councilor…")
  expect tab.is_focused(css("#grid"))
  tab.click("Look into Col. Ashby")
  expect remark(tab) == "I can strike nothing for Col. Ashby yet. There’s no charge."
  vote(tab, "BCDEFG")
  expect speech(tab).starts_with("The motion has passed. It would have passed in 4,320 of 5,040 ")
  expect strikes(tab) == "" and not remark(tab).contains("nothing")
  tab.click("Look into Mrs. Bloom")
  expect remark(tab) == "I can strike nothing for Mrs. Bloom yet. There’s no charge."
  expect strikes(tab) == "" and favors(tab) == 0
  tab.click("Look into Col. Ashby")
  expect remark(tab) == "For Col. Ashby, I strike 19. I’ll keep the row up to date."
  expect strikes(tab) == "A19" and favors(tab) == 1 and tab.is_visible("17 motions left")
  vote_each(tab, ["ABCDEF", "ABDG"])
  expect strikes(tab) == "A1 A19" and favors(tab) == 1
  tab.reload()
  for target in ["Grid", "Look into Col. Ashby again, for free"] { tab.click(target) }
  expect remark(tab)
    == "For Col. Ashby, I strike 1 and 19. I keep this row already, so there’s no charge."
  expect_terms(tab, "1 favor asked (4 spent in all). {cost}")

  // Crossing a struck square and restoring it doesn't lift his strike.
  for crossed in ["A19", ""] {
    cross(tab, "Ashby", 19)
    expect crosses(tab) == crossed and strikes(tab) == "A1 A19" and flags(tab) == ""
  }
}

test "he flags an unproven cross in his own row, and a new sitting has none of it" {
  set_time_limit(2m)
  tab = open_grid("/")
  cross(tab, "Gupta", 19)
  cross(tab, "Ashby", 3)
  vote(tab, "ABCDEF")
  expect flags(tab) == ""
  tab.click("Look into Miss Gupta")
  expect remark(tab).contains("Your crossing out of 19 is unproven.")
  swear(tab, first_secret)
  expect strikes(tab) == "G1 G3 G6 G7 G10 G11" and flags(tab) == "G19" and crosses(tab) == "A3 G19"
  expect tab.count(css(".look:disabled")) == 7 and tab.count(css(".favors button")) == 0
  expect favors(tab) == 1 and tab.is_visible("The motions are over")
  begin_council(tab, 1)
  tab.click("Grid")
  expect [strikes(tab), flags(tab), crosses(tab)] == ["", "", ""] and favors(tab) == 0
}

test "after midnight there's no suggestion, but he still looks into councilors" {
  set_time_limit(2m)
  tab = open_grid("/?level=old_hand&charter=7")
  vote_by_keys(tab, 14)
  expect tab.is_visible("Midnight") and tab.texts(css(".remaining")) == ["12 arrangements fit"]
  expect tab.texts(css(".key"))[2] == "3 unknown" and tab.is_disabled("Suggest a motion")
  for name in ["Rev. Dunn", "Mrs. Bloom"] { tab.click("Look into {name}") }
  struck = strikes(tab).words().list()
  brass = tab.texts(css(".weight"))
  expect brass.filter(votes => not struck.has("D{votes}")) == ["20"]
  expect brass.filter(votes => not struck.has("B{votes}")) == ["9", "10", "11"]
  expect favors(tab) == 2
}

test "the grid follows a new council with fewer weights, from any tab" {
  set_time_limit(2m)
  tab = open_grid("/?level=whip&charter=29")
  tab.focus("Cross out 16 for Miss Gupta")
  _ = open_tab("/?level=newcomer&charter=1")
  tab.click("Grid")
  expect tab.count(css(".square")) == 49 and tab.count(css(".square[tabindex='0']")) == 1
  expect tab.browser_messages() == []
}

test "at Chief Whip, the favors, the grid and the review are right, and fit any width" {
  set_time_limit(4m)
  tab = open_blank_tab()
  if each(true, false) { tab.add_touch_screen() }
  tab.visit("/?level=whip&charter=29")
  for target in ["Grid", "Suggest a motion"] { tab.click(target) }
  expect tab.texts(css(".weight")) == ["1", "2", "3", "4", "7", "9", "15", "16"]
  expect tab.count(css(".square")) == 7 * 8
  expect backers(tab) == "ABCDEF" and speech(tab).contains(" 20,160 of 40,320 ")
  for target in ["Call the vote", "Look into Miss Gupta"] { tab.click(target) }
  cross(tab, "Gupta", 2)
  expect speech(tab).starts_with("The motion has passed.") and strikes(tab) == "G15 G16"
  expect_to_fit(tab, ".favors", "button, p")
  expect_to_fit(tab, ".notebook", ".index, .weight-grid, .who, .favor, .square, .look, li, #grid p")

  tab.resize(320, 640)
  expect tab.bounding_boxes(css(".weight-grid td:has(button)")).all(box => box.width >= 24.0)
  vote(tab, "ABCDEG")
  finish(tab, all_nines, "ABCDEFG")
  wait(1s)
  expect_to_fit(tab, ".gazette", ".review, li, h4, p")
}

test "with a weight left over, the keys reach the grid's corners, and the oath closes it" {
  set_time_limit(3m)
  tab = open_grid("/?level=whip&charter=29")
  expect tab.has_text(
    css(".charter"),
    "Each councilor holds one of these weights, and one is left over.",
  )
  tab.focus("Cross out 1 for Col. Ashby")
  for (key, square) in [
    ("ctrl+end", "16 for Miss Gupta"),
    ("home", "1 for Miss Gupta"),
    ("pageup", "1 for Col. Ashby"),
    ("pagedown", "1 for Miss Gupta"),
    ("ctrl+home", "1 for Col. Ashby"),
  ] {
    tab.press(key)
    expect tab.is_focused("Cross out {square}")
  }

  swear(tab, all_nines)
  expect remark(tab) == "You’ve sworn, so the grid can’t be changed."
}
