import test_tabs { css, open_tab, wait }
import ./playing { backers, pick, speech, swear, vote, write_weights }
import ./rules/councils { first_secret }

with test_tabs

test "the example in README.md plays as shown" {
  set_time_limit(2m)
  tab = open_tab("/")
  expect tab.texts(css(".remaining")) == ["5,040 arrangements fit"]
  for (initials, left) in [("DEFG", 720), ("ABDG", 32), ("BCEFG", 4)] {
    tab.press("x")
    vote(tab, initials)
    expect tab.texts(css(".stamp, .remaining")) == ["Passed", "{left} arrangements fit"]
  }

  expect speech(tab).ends_with("Every coalition is now settled.")
  write_weights(tab, [3, 11, 1, 10, 7, 6, 19])
  expect tab.is_visible("These decide all 128 coalitions correctly.")
  for target in ["Swear to these", "I so swear"] { tab.click(target) }
  expect backers(tab) == ""
  pick(tab, "ABDG")
  tab.click("Put the bill")
  expect tab.texts(css(".cost, .stamp")) == ["30 guineas in all", "Passed"]
  tab.click("Read the Gazette")
  expect tab.is_visible("Charter Cracked, Bill Passed for a Song") and tab.count(css(".won")) == 3
  expect tab.has_text(css(".verdicts"), "no vote could tell")
  expect tab.has_text(css(".verdicts"), "the right weights in 11.")
}

test "every stage fits a small phone" {
  tab = open_tab("/")
  tab.resize(360, 700)
  vote(tab, "BEFG")
  tab.press("a")
  expect backers(tab) == "ABEFG" and not tab.overflows_horizontally(css("html"))
  swear(tab, [1, 1, 1, 1, 1, 1, 19])
  expect not tab.overflows_horizontally(css(".minute-book"))
  pick(tab, "ABCDEFG")
  tab.click("Put the bill")
  expect not tab.overflows_horizontally(css(".business"))
  tab.click("Read the Gazette")
  wait(1s)
  expect not tab.overflows_horizontally(css(".gazette"))
}

test "clicking at random never breaks the page" {
  set_time_limit(3m)
  tab = open_tab("/")
  if each(false, true) { swear(tab, first_secret) }
  expect tab.run_random_steps(80) succeeds
}
