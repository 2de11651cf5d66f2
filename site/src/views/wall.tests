// The charter, the window and the clock.
import test_tabs { css, open_tab }
import ../playing { backers, swear, vote, vote_by_keys }
import ../rules/councils { first_secret }

with test_tabs

test "the charter gives the weights in order of size, and the threshold" {
  tab = open_tab("/")
  expect tab.texts(css(".charter li")) == ["1", "3", "6", "7", "10", "11", "19"]
  expect tab.texts(css(".threshold")) == ["A motion needs 42 votes"]
  expect tab.is_disabled("Call the vote")
}

// The counts come from a separate program that tried all 5,040 arrangements.
test "the window lights a pane for each coalition that's settled" {
  tab = open_tab("/")
  expect tab.texts(css(".key")) == ["1 pass", "64 fail", "63 unknown"]
  vote(tab, "BEFG")
  expect tab.texts(css(".key")) == ["8 pass", "68 fail", "52 unknown"]
  expect [".pane-must_pass", ".pane-must_fail", ".pane-open"].map(kind => tab.count(css(kind)))
    == [8, 68, 52]
  expect tab.count(css(".pane-must_pass[data-tip='Bloom, Eze, Finch and Gupta: pass']")) == 1
}

test "clicking a pane gathers its coalition" {
  tab = open_tab("/")
  pane = css("[data-tip='Ashby, Crumb, Dunn and Gupta: unknown']")
  tab.click(pane)
  expect backers(tab) == "ACDG"
  expect tab.attribute(css(".chosen"), "d") == tab.attribute(pane, "d")
}

test "the window stays clear of the clock at any width" {
  tab = open_tab("/")
  for width in [360, 680, 1060, 1220, 1600] {
    tab.resize(width, 900)
    glass = tab.bounding_box(css(".window svg"))
    expect glass.x + glass.width <= tab.bounding_box(css(".clock")).x
  }
}

// test/clock.mjs checks that a late clock is red.
test "the clock is marked as late for the last three motions, and at midnight" {
  set_time_limit(2m)
  tab = open_tab("/?level=old_hand&charter=7")
  for (motions, time, left, is_late) in [
    (10, "11:20 pm", "4 motions left", false),
    (1, "11:30 pm", "3 motions left", true),
    (3, "Midnight", "0 motions left", true),
  ] {
    vote_by_keys(tab, motions)
    expect tab.texts(css(".clock figcaption *")) == [time, left]
    expect (tab.count(css(".clock.late")) == 1) == is_late
  }
}

test "from the oath on, the clock says that the motions are over" {
  tab = open_tab("/")
  vote(tab, "BEFG")
  swear(tab, first_secret)
  expect tab.texts(css(".clock figcaption *")) == ["9:10 pm", "The motions are over"]
}
