import test_tabs { css, open_tab, wait }
import ./playing { backers, pick, speech, swear, vote, vote_by_keys }
import ./rules/councils { first_secret }

with test_tabs

test "a councilor is won over by a click, and let go by another" {
  tab = open_tab("/")
  for name in ["Mrs. Bloom", "Lady Eze", "Miss Gupta", "Lady Eze"] { tab.click(name) }
  expect tab.texts(css("[aria-pressed=true] .nameplate")) == ["Mrs. Bloom", "Miss Gupta"]
}

test "the charter gives the weights in order of size, and the threshold" {
  tab = open_tab("/")
  expect tab.texts(css(".charter li")) == ["1", "3", "6", "7", "10", "11", "19"]
  expect tab.texts(css(".threshold")) == ["A motion needs 42 votes"]
  expect tab.is_disabled("Call the vote")
}

test "42 votes pass and 41 fail, and each vote takes ten minutes" {
  tab = open_tab("/")
  expect tab.texts(css(".clock figcaption *")) == ["9:00 pm", "18 motions left"]
  vote(tab, "BEFG")
  expect speech(tab).starts_with("The motion has passed.")
  expect tab.texts(css(".business h2, .stamp")) == ["Motion 1", "Passed"]
  vote(tab, "BCDG")
  expect speech(tab).starts_with("The motion has failed.")
  expect tab.texts(css(".business h2, .stamp")) == ["Motion 2", "Failed"]
  expect tab.texts(css(".clock figcaption *")) == ["9:20 pm", "16 motions left"]
  expect tab.count(css(".hours[style*='280deg'], .minutes[style*='3360deg']")) == 2
}

test "the clerk's warnings are free, and so is a double click" {
  tab = open_tab("/")
  pick(tab, "BEFG")
  tab.double_click("Call the vote")
  pick(tab, "ABEFG")
  expect speech(tab)
    == "Save your time: this would pass. Motion 1 passed with only some of these supporters."
  expect tab.is_disabled("Call the vote")
  pick(tab, "ABC")
  expect speech(tab)
    == "Save your time: this would fail. At best, 3 councilors could muster 40 votes. Persuade some more."
  expect tab.is_disabled("Call the vote")
  expect tab.texts(css(".business h2, .stamp")) == ["Motion 2"]
  expect tab.is_visible("17 motions left")
}

test "the clerk doesn't assume that all seven together pass a motion" {
  set_time_limit(2m)
  tab = open_tab("/?level=whip&charter=29")
  expect tab.texts(css(".threshold")) == ["A motion needs 42 votes"]
  pick(tab, "ABCDEFG")
  expect speech(tab).starts_with("This could go either way.")
  tab.click("Call the vote")
  expect speech(tab).starts_with("The motion has passed.") and tab.is_visible("14 motions left")
}

// The counts come from a separate program that tried all 5,040 arrangements.
test "the window lights a pane for each coalition that's settled" {
  tab = open_tab("/")
  expect tab.texts(css(".key")) == ["1 pass", "64 fail", "63 unknown"]
  vote(tab, "BEFG")
  expect tab.texts(css(".key")) == ["8 pass", "68 fail", "52 unknown"]
  expect [".pane-must_pass", ".pane-must_fail", ".pane-open"].map(kind => tab.count(css(kind)))
    == [8, 68, 52]
  expect tab.count(css(".pane-must_pass[data-tip='Bloom, Eze, Finch and Gupta: pass']")) == 1
}

test "clicking a pane gathers its coalition" {
  tab = open_tab("/")
  pane = css("[data-tip='Ashby, Crumb, Dunn and Gupta: unknown']")
  tab.click(pane)
  expect backers(tab) == "ACDG"
  expect tab.attribute(css(".chosen"), "d") == tab.attribute(pane, "d")
}

test "the keys do what the help says, except while it's open or a field is in use" {
  tab = open_tab("/")
  tab.click("How to play")
  tab.press("a")
  tab.click("Hear, hear")
  for letter in ["b", "e", "f", "g", "v", "v"] { tab.press(letter) }
  expect backers(tab) == "BEFG" and tab.is_visible("17 motions left")
  expect speech(tab).contains("That lights 11 panes")
  tab.press("x")
  tab.press_in("Votes of Lady Eze", "c")
  expect backers(tab) == ""
}

test "only the councilor who has just been won over speaks" {
  tab = open_tab("/")
  pick(tab, "AC")
  expect tab.count(css(".quip")) == 1 and tab.count(css("[aria-label='Mayor Crumb'] .quip")) == 1
  tab.click("Mayor Crumb")
  expect tab.count(css(".quip")) == 0
}

test "every stage fits a small phone" {
  tab = open_tab("/")
  tab.resize(360, 700)
  vote(tab, "BEFG")
  tab.press("a")
  expect backers(tab) == "ABEFG" and not tab.overflows_horizontally(css("html"))
  swear(tab, [1, 1, 1, 1, 1, 1, 19])
  expect not tab.overflows_horizontally(css(".minute-book"))
  pick(tab, "ABCDEFG")
  tab.click("Put the bill")
  expect not tab.overflows_horizontally(css(".business"))
  tab.click("Read the Gazette")
  wait(1s)
  expect not tab.overflows_horizontally(css(".gazette"))
}

test "clicking at random never breaks the page" {
  set_time_limit(3m)
  tab = open_tab("/")
  if each(false, true) { swear(tab, first_secret) }
  expect tab.run_random_steps(80) succeeds
}

test "the window stays clear of the clock at any width" {
  tab = open_tab("/")
  for width in [360, 680, 1060, 1220, 1600] {
    tab.resize(width, 900)
    glass = tab.bounding_box(css(".window svg"))
    expect glass.x + glass.width <= tab.bounding_box(css(".clock")).x
  }
}

// test/clock.mjs checks that a late clock is red.
test "the clock is marked as late for the last three motions, and at midnight" {
  set_time_limit(2m)
  tab = open_tab("/?level=old_hand&charter=7")
  for (motions, time, left, is_late) in [
    (10, "11:20 pm", "4 motions left", false),
    (1, "11:30 pm", "3 motions left", true),
    (3, "Midnight", "0 motions left", true),
  ] {
    vote_by_keys(tab, motions)
    expect tab.texts(css(".clock figcaption *")) == [time, left]
    expect (tab.count(css(".clock.late")) == 1) == is_late
  }
}
