import test_tabs { open_tab }
import ./playing { backers }

with test_tabs

test "holding A a little too long still picks Ashby" {
  tab = open_tab("/")
  tab.key_down("a")
  tab.key_repeat("a")
  tab.key_up("a")
  expect backers(tab) == "A"
}
