import test_tabs { css, open_tab }

with test_tabs

const complaint = "That link couldn’t be read, so the page opened at Newcomer, charter 1 instead."

test "a link with a full stop after it is said to be unreadable" {
  tab = open_tab("/?level=whip&charter=12.")
  expect tab.is_visible(complaint) and tab.is_visible("Newcomer · Charter 1")
  expect tab.address() == "/"
}
