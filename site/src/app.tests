import test_tabs { css, open_tab }

with test_tabs

test "a councilor is won over by a click, and let go by another" {
  tab = open_tab("/")
  for name in ["Mrs. Bloom", "Lady Eze", "Miss Gupta", "Lady Eze"] { tab.click(name) }
  expect tab.texts(css("[aria-pressed=true] .nameplate")) == ["Mrs. Bloom", "Miss Gupta"]
}
