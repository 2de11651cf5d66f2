import test_tabs { css, open_tab }
import ../playing { backers, cost, favors, pick, speech, swear, terms, vote, vote_each }
import ../rules/councils { first_secret, settling_motions }

with test_tabs

test "a suggestion is one favor, however often it's asked for before the next vote" {
  set_time_limit(2m)
  tab = open_tab("/")
  expect terms(tab) == "0 favors asked (0 spent in all). {cost}"
  tab.click("Suggest a motion")
  expect speech(tab)
    == "I suggest Ashby, Bloom, Crumb, Dunn and Eze. It passes in 2,400 of 5,040 arrangements, and no group splits them more evenly."
  expect backers(tab) == "ABCDE" and favors(tab) == 1 and tab.is_visible("18 motions left")
  tab.press("x")
  tab.reload()
  expect backers(tab) == "" and favors(tab) == 1
  tab.click("Suggest a motion")
  expect backers(tab) == "ABCDE" and favors(tab) == 1
  tab.click("Call the vote")
  expect speech(tab).starts_with("The motion has failed.")
  tab.click("Suggest a motion")
  expect backers(tab) == "ABCDF" and speech(tab).contains(" 1,056 of 2,640 ") and favors(tab) == 2

  // Another group gets no odds until it has been put.
  pick(tab, "ABCDEF")
  expect speech(tab).starts_with("This could go either way.")
  expect not speech(tab).bytes.any(byte => byte.is_digit())
  tab.click("Call the vote")
  expect favors(tab) == 2 and tab.is_visible("16 motions left")
}

test "a favor alone puts a sitting under way" {
  tab = open_tab("/")
  tab.click("Suggest a motion")
  tab.visit("/?level=old_hand&charter=42")
  expect tab.is_visible("Open the charter in this link?")
}

test "nothing is suggested once everything is settled, or after the oath" {
  set_time_limit(2m)
  tab = open_tab("/")
  vote_each(tab, settling_motions)
  expect tab.is_disabled("Suggest a motion")
  swear(tab, first_secret)
  expect not tab.is_visible("Suggest a motion") and favors(tab) == 0
}

test "How to play explains the grid, both favors, their cost, the notice and the review" {
  tab = open_tab("/")
  tab.click("How to play")
  for words in [
    "Use the grid",
    "suggest a motion",
    "look into a councilor",
    "against par",
    "spent in all",
    "pace is out of reach",
    "paper reviews",
  ] {
    expect tab.has_text(css(".help"), words)
  }
}

test "on a phone, the buttons stay under a thumb as the clerk suggests and announces" {
  set_time_limit(2m)
  tab = open_tab("/")
  tab.resize(each(320, 375), 1200)
  gavel = tab.bounding_box("Call the vote")
  for target in ["Suggest a motion", "Call the vote", "Suggest a motion"] {
    tab.click(target)
    expect tab.bounding_box("Call the vote") == gavel
  }

  vote(tab, "ABCDEF")
  expect speech(tab).ends_with("is essential.") and tab.bounding_box("Call the vote") == gavel
}
