import test_tabs { css, open_tab }
import ../playing { finish, vote, vote_each }
import ../rules/councils { first_secret }

with test_tabs

test "the paper reviews each motion in order, by what was known before it" {
  set_time_limit(2m)
  tab = open_tab("/")
  vote_each(tab, ["ABCDEF", "ABDG", "ABCG"])
  finish(tab, first_secret, "ABDG")
  expect tab.texts(css(".review li > :is(h4, p)")) == [
    "Motion 1 failed",
    "Backed by Ashby, Bloom, Crumb, Dunn, Eze and Finch, it would have passed in 4,320 of 5,040.",
    "The clerk would have put Ashby, Bloom, Crumb, Dunn and Eze, at 2,400 of 5,040.",
    "Motion 2 passed",
    "Backed by Ashby, Bloom, Dunn and Gupta, it would have passed in 180 of 720.",
    "The clerk would have put Ashby, Bloom, Crumb, Dunn and Gupta, at 480 of 720.",
    "Motion 3 failed",
    "Backed by Ashby, Bloom, Crumb and Gupta, it would have passed in 64 of 180.",
    "It was as even as any.",
  ]
}

test "a motion that ties with the clerk's choice is as even as any" {
  set_time_limit(2m)
  tab = open_tab("/")
  vote(tab, "CDEFG")
  finish(tab, first_secret, "ABDG")
  expect tab.texts(css(".review .opinion")) == ["It was as even as any."]
}

test "a sitting with no motions has no review" {
  tab = open_tab("/")
  finish(tab, first_secret, "ABDG")
  expect tab.is_visible("The Morning Gazette") and tab.count(css(".review")) == 0
}
