import test_tabs { css, open_tab, wait }
import ./playing { backers, pick, swear, vote }
import ./rules/councils { first_secret }

with test_tabs

test "every stage fits a small phone" {
  tab = open_tab("/")
  tab.resize(360, 700)
  vote(tab, "BEFG")
  tab.press("a")
  expect backers(tab) == "ABEFG" and not tab.overflows_horizontally(css("html"))
  swear(tab, [1, 1, 1, 1, 1, 1, 19])
  expect not tab.overflows_horizontally(css(".minute-book"))
  pick(tab, "ABCDEFG")
  tab.click("Put the bill")
  expect not tab.overflows_horizontally(css(".business"))
  tab.click("Read the Gazette")
  wait(1s)
  expect not tab.overflows_horizontally(css(".gazette"))
}

test "clicking at random never breaks the page" {
  set_time_limit(3m)
  tab = open_tab("/")
  if each(false, true) { swear(tab, first_secret) }
  expect tab.run_random_steps(80) succeeds
}
