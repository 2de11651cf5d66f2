import test_tabs { BrowserTab, css, open_tab }
import ../playing { backers, rows, speech, vote, vote_each, write_weights }
import ../rules/councils { first_secret, settling_motions }

with test_tabs

fn numbers(tab: BrowserTab) -> Text { tab.texts(css(".minute-book .recall")).join(" ") }

test "the minutes list each motion's supporters and result, newest first" {
  tab = open_tab("/")
  expect tab.has_text(css(".minute-book"), "Nothing yet.")
  vote(tab, "BCDG")
  vote(tab, "BEFG")
  expect rows(tab, ".minute-book") == ["2 · ✓ · · ✓ ✓ ✓ ? Passed", "1 · ✓ ✓ ✓ · · ✓ ? Failed"]
  tab.click("Gather the supporters of motion 1")
  expect backers(tab) == "BCDG"
}

test "each vote says what it settled, and narrows the arrangements" {
  tab = open_tab("/")
  expect tab.texts(css(".remaining")) == ["5,040 arrangements fit"]
  vote(tab, "BEFG")
  expect speech(tab)
    == "The motion has passed. It would have passed in 720 of 5,040 arrangements. That lights 11 panes of the window. Who will back the next?"
  expect tab.texts(css(".remaining")) == ["720 arrangements fit"]
  vote(tab, "ABCDEF")
  expect speech(tab).ends_with("Miss Gupta is essential.")
  expect speech(tab).starts_with("The motion has failed. It would have passed in 540 of 720 ")
}

test "the findings expose the councilors as the results come in" {
  tab = open_tab("/")
  tab.click("Findings")
  expect tab.count(css(".findings li, .reputation")) == 0
  vote_each(tab, ["DEFG", "BCDG", "ABDG", "BCEFG"])
  expect tab.texts(css(".reputation"))
    == ["≈ Dunn", "Irrelevant", "≈ Bloom", "≈ Finch", "≈ Eze", "Essential"]
  expect tab.texts(css(".exposed strong")) == [
    "Miss Gupta is essential.",
    "Mayor Crumb has never mattered.",
    "Mrs. Bloom and Rev. Dunn are interchangeable.",
    "Lady Eze and Capt. Finch are interchangeable.",
  ]
  expect tab.texts(css(".findings li:not(.exposed)"))
    == ["Col. Ashby outweighs Crumb (motions 3 and 2)."]
}

test "on a phone the faces are of one size, the labels are apart and the minutes show whole" {
  set_time_limit(2m)
  tab = open_tab("/")
  vote_each(tab, ["DEFG", "ABDG"])
  write_weights(tab, first_secret)
  for width in [320, 375, 1280] {
    tab.resize(width, 800)
    faces = tab.bounding_boxes(css(".minute-book .cameo"))
    expect faces.size == 7 and faces.all(face => (face.width - faces[0].width).abs() < 0.1)
    expect not tab.overflows_horizontally(css("html, .minute-book, .guesses button"))
    expect rows(tab, ".minute-book")
      == ["2 3 10 · 11 · · 19 43 Passed", "1 · · · 11 6 7 19 43 Passed"]
  }
}

test "the minutes can be sorted by result, and each number's tip is its motion" {
  set_time_limit(2m)
  tab = open_tab("/")
  vote_each(tab, ["BCDG", "BEFG", "ABCDE"])
  expect tab.texts(css(".result")) == ["Failed", "Passed", "Failed"] and numbers(tab) == "3 2 1"
  for order in ["3 1 2", "2 3 1", "3 2 1"] {
    tab.click("Result")
    expect numbers(tab) == order
  }

  expect tab.attribute("Gather the supporters of motion 1", "data-tip")
    == "That bagpipes be treated as weather."
}

test "the clerk counts several new findings, and the notebook explains each" {
  set_time_limit(2m)
  tab = open_tab("/")
  vote_each(tab, settling_motions)
  expect speech(tab).ends_with(
    "That lights 28 panes of the window. There are 3 new findings in your notebook. Every coalition is now settled."
  )
  tab.click("Findings")
  alike = "Their weights differ, but swapping them never changes a result."
  expect tab.texts(css(".exposed")) == [
    "Miss Gupta is essential. The other six together can’t pass a thing.",
    "Mayor Crumb has never mattered. No result has ever turned on this vote, and none ever could.",
    "Mrs. Bloom and Rev. Dunn are interchangeable. {alike}",
    "Lady Eze and Capt. Finch are interchangeable. {alike}",
  ]
}
