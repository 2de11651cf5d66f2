import test_tabs { css, open_tab }
import ../playing { backers, pick, speech, swear, vote, vote_each, write_weights }
import ../rules/councils {
  dawdling_motions, first_prices, first_secret, lightest_swapped, settling_motions,
}

with test_tabs

test "42 votes pass and 41 fail, and each vote takes ten minutes" {
  tab = open_tab("/")
  expect tab.texts(css(".clock figcaption *")) == ["9:00 pm", "18 motions left"]
  vote(tab, "BEFG")
  expect speech(tab).starts_with("The motion has passed.")
  expect tab.texts(css(".business h2, .stamp")) == ["Motion 1", "Passed"]
  vote(tab, "BCDG")
  expect speech(tab).starts_with("The motion has failed.")
  expect tab.texts(css(".business h2, .stamp")) == ["Motion 2", "Failed"]
  expect tab.texts(css(".clock figcaption *")) == ["9:20 pm", "16 motions left"]
  expect tab.count(css(".hours[style*='280deg'], .minutes[style*='3360deg']")) == 2
}

test "the clerk's warnings are free, and so is a double click" {
  tab = open_tab("/")
  pick(tab, "BEFG")
  tab.double_click("Call the vote")
  pick(tab, "ABEFG")
  expect speech(tab)
    == "Save your time: this would pass. Motion 1 passed with only some of these supporters."
  expect tab.is_disabled("Call the vote")
  pick(tab, "ABC")
  expect speech(tab)
    == "Save your time: this would fail. At best, 3 councilors could muster 40 votes. Persuade some more."
  expect tab.is_disabled("Call the vote")
  expect tab.texts(css(".business h2, .stamp")) == ["Motion 2"]
  expect tab.is_visible("17 motions left")
}

test "the clerk doesn't assume that all seven together pass a motion" {
  set_time_limit(2m)
  tab = open_tab("/?level=whip&charter=29")
  expect tab.texts(css(".threshold")) == ["A motion needs 42 votes"]
  pick(tab, "ABCDEFG")
  expect speech(tab).starts_with("This could go either way.")
  tab.click("Call the vote")
  expect speech(tab).starts_with("The motion has passed.") and tab.is_visible("14 motions left")
}

test "the eighteenth motion ends at midnight, and only the oath is left" {
  set_time_limit(2m)
  tab = open_tab("/")
  vote_each(tab, dawdling_motions)
  expect tab.texts(css(".clock figcaption *")) == ["11:50 pm", "1 motion left"]
  vote(tab, "ADEG")
  expect tab.texts(css(".clock figcaption *")) == ["Midnight", "0 motions left"]
  expect tab.texts(css(".business h2, .stamp")) == ["Motion 18", "Failed"]
  pick(tab, "ABDG")
  expect speech(tab).starts_with("It’s midnight") and not tab.is_visible("Call the vote")
  tab.click("Propose weights")
  expect tab.is_focused("Votes of Col. Ashby") and tab.is_disabled("Swear to these")
}

test "once the window is fully lit, weights that fit are certain" {
  tab = open_tab("/")
  vote_each(tab, settling_motions)
  expect speech(tab).ends_with("Every coalition is now settled.")
  expect tab.texts(css(".key")) == ["22 pass", "106 fail", "0 unknown"]
  write_weights(tab, [3, 11, 1, 10, 7, 6, 19])
  expect tab.texts(css(".assessment")) == ["These decide all 128 coalitions correctly."]
}

test "the real bill adds up its backers' prices, and is put once" {
  tab = open_tab("/")
  expect tab.count(css(".price")) == 0
  swear(tab, first_secret)
  expect tab.texts(css(".price")) == first_prices.map(price => "{price} guineas")
  pick(tab, "BDG")
  expect tab.is_disabled("Put the bill") and speech(tab).contains("This group would fail.")
  pick(tab, "ABDG")
  expect tab.texts(css(".reckoning"))
    == ["30 guineas in all", "43 votes by your weights, with 42 needed"]
  tab.click("Put the bill")
  tab.reload()
  expect speech(tab) == "The bill has passed. Nobody could have had it for less. We are adjourned."
  expect backers(tab) == "ABDG" and tab.is_disabled("Lady Eze")
}

test "the bill is decided by the true weights, whatever was sworn" {
  tab = open_tab("/")
  swear(tab, lightest_swapped)
  (initials, stamp, remark) =
    each(("BCDG", "Failed", "keeping the money"), ("BEFG", "Passed", "for 2 guineas less"))
  pick(tab, initials)
  tab.click("Put the bill")
  expect tab.has_text(css(".stamp"), stamp) and speech(tab).contains(remark)
}

test "on the real bill, the clerk still says only what the minutes settle" {
  tab = open_tab("/")
  vote(tab, "BEFG")
  swear(tab, lightest_swapped)
  pick(tab, "BEFG")
  expect speech(tab).contains("This group would pass.")
  pick(tab, "ABDG")
  expect speech(tab).contains("The minutes don’t settle this group")
}

test "the smallest and largest forecasts read properly, and fit a small phone" {
  set_time_limit(2m)
  tab = open_tab("/")
  tab.resize(320, 640)
  weights = [1, 999, 999, 999, 999, 999, 999]
  if each(true, false) { swear(tab, weights) } else { write_weights(tab, weights) }
  for (initials, votes) in [("A", "1 vote"), ("ABCDEFG", "5,995 votes")] {
    pick(tab, initials)
    expect tab.texts(css(".forecast")) == ["{votes} by your weights, with 42 needed"]
    expect not tab.overflows_horizontally(css(".business"))
  }
}
