import test_tabs { css, open_tab }
import ../playing { backers, rows, vote }

with test_tabs

test "the minutes list each motion's supporters and result, newest first" {
  tab = open_tab("/")
  expect tab.has_text(css(".minute-book"), "Nothing yet.")
  vote(tab, "BCDG")
  vote(tab, "BEFG")
  expect rows(tab, ".minute-book") == ["2 · ✓ · · ✓ ✓ ✓ Passed", "1 · ✓ ✓ ✓ · · ✓ Failed"]
  tab.click("Gather the supporters of motion 1")
  expect backers(tab) == "BCDG"
}
