import test_tabs { BrowserTab, css, open_tab }
import ../playing { backers, finish, rows, vote, vote_each }
import ../rules/councils {
  clerks_motions, dawdling_motions, first_secret, lightest_swapped, settling_motions,
}

with test_tabs

fn stars(tab: BrowserTab) -> List<Text> { tab.texts(css("h3:has(.won)")) }

test "a perfect evening wins three stars, and the paper prints the secret" {
  tab = open_tab("/")
  vote_each(tab, settling_motions)
  finish(tab, [3, 11, 0, 10, 7, 6, 19], "ABDG")
  expect tab.is_visible("Charter Cracked, Bill Passed for a Song")
  expect stars(tab) == ["The weights", "The bill", "The pace"]
  expect tab.texts(css(".verdicts p")) == [
    "Right about all 128 coalitions. Your numbers differ from the charter’s, but no vote could tell.",
    "Passed by Ashby, Bloom, Dunn and Gupta for 30 guineas, the lowest price possible.",
    "You put 3 motions and asked 0 favors. The clerk says that he’d have had the right weights in 11.",
  ]
  expect rows(tab, ".gazette") == [
    "Miss Gupta Essential 19 19 22",
    "Rev. Dunn ≈ Bloom 11 10 14",
    "Mrs. Bloom ≈ Dunn 10 11 14",
    "Capt. Finch ≈ Eze 7 6 10",
    "Lady Eze ≈ Finch 6 7 10",
    "Col. Ashby 3 3 2",
    "Mayor Crumb Irrelevant 1 0 0",
  ]

  // The longest bar takes 70% of its cell, and the rest are in proportion.
  expect [70, 44, 31, 6, 0].map(width => tab.count(css(".bar[style*=' {width}%']")))
    == [1, 2, 2, 1, 1]
}

test "a slow and costly evening wins only the star for the weights" {
  set_time_limit(2m)
  tab = open_tab("/")
  vote_each(tab, dawdling_motions[..13])

  finish(tab, first_secret, "DEFG")
  expect tab.is_visible("Charter Cracked, Treasurer in Tears") and stars(tab) == ["The weights"]
  expect tab.texts(css(".verdicts p"))[..2] == [
    "Right about all 128 coalitions, with the charter’s very numbers.",
    "Passed for 33 guineas. Ashby, Bloom, Dunn and Gupta would have passed it for 30.",
  ]
}

test "a hasty guess wins nothing, and is shown where it went wrong" {
  tab = open_tab("/")
  finish(tab, lightest_swapped, "BCDG")
  expect tab.is_visible("Council Sits All Evening, Achieves Nothing") and stars(tab) == []
  expect tab.texts(css(".verdicts p"))[..2] == [
    "Wrong about 2 of the 128 coalitions. A motion backed by Ashby, Bloom, Dunn and Gupta would in fact pass.",
    "Failed by 1 vote, for 30 guineas. Ashby, Bloom, Dunn and Gupta would have passed it for 30.",
  ]
}

test "matching the clerk's eleven motions is quick enough" {
  set_time_limit(2m)
  tab = open_tab("/")
  vote_each(tab, dawdling_motions[..11])

  finish(tab, first_secret, "DEFG")
  expect stars(tab) == ["The weights", "The pace"]
}

test "wrong weights can still buy a bargain" {
  tab = open_tab("/")

  // A second vote for Crumb would carry BCDG and ACDFG, which really have 41.
  finish(tab, [3, 10, 2, 11, 6, 7, 19], "ABDG")
  expect tab.is_visible("Bill Passed Cheaply, Nobody Sure How") and stars(tab) == ["The bill"]
  expect tab.texts(css(".verdicts p"))[0]
    == "Wrong about 2 of the 128 coalitions. A motion backed by Bloom, Crumb, Dunn and Gupta would in fact fail."
}

test "right weights can still lose the bill" {
  tab = open_tab("/")
  finish(tab, [1, 3, 0, 3, 2, 2, 35], "ABEG")
  expect tab.is_visible("Genius Counts Every Vote, Loses Anyway")
  expect stars(tab) == ["The weights", "The pace"]

  // The shortfall is by the true weights. By the sworn ones it would be 1.
  expect tab.texts(css(".verdicts p"))[1]
    == "Failed by 4 votes, for 28 guineas. Ashby, Bloom, Dunn and Gupta would have passed it for 30."
}

test "taking every suggestion settles everything in par motions, but misses the pace" {
  set_time_limit(3m)
  tab = open_tab("/")
  for initials in clerks_motions {
    tab.click("Suggest a motion")
    expect backers(tab) == initials
    tab.click("Call the vote")
  }

  expect tab.has_text(css(".speech"), "Every coalition is now settled.")
  expect tab.is_disabled("Suggest a motion")
  finish(tab, first_secret, "DEFG")
  expect stars(tab) == ["The weights"]
  expect tab.texts(css(".verdicts p"))[2]
    == "You put 11 motions and asked 11 favors. A favor counts as a motion. The clerk says that he’d have had the right weights in 11."
}

test "the pace goes by motions plus favors" {
  set_time_limit(4m)
  (motion_count, has_looked, is_won) = each((11, false, true), (11, true, false), (10, true, true))
  tab = open_tab("/")
  vote_each(tab, clerks_motions[..motion_count])
  if has_looked {
    for target in ["Grid", "Look into Rev. Dunn"] { tab.click(target) }
  }

  finish(tab, first_secret, "DEFG")
  expect stars(tab).has("The pace") == is_won
}

test "wrong weights and a costly bill win nothing, and the review draws the odds as bars" {
  set_time_limit(2m)
  tab = open_tab("/")
  vote(tab, "ABCDEF")
  finish(tab, lightest_swapped, "DEFG")
  expect tab.is_visible("Money Succeeds Where Arithmetic Fails") and stars(tab) == []
  expect tab.texts(css(".verdicts p"))[1].starts_with("Passed for 33 guineas.")
  expect tab.texts(css(".review b")) == ["4,320 of 5,040", "2,400 of 5,040"]
  expect tab.count(css("p:not(.opinion) + .split-bar [style*=' 85%']")) == 1
  expect tab.count(css(".opinion + .split-bar [style*=' 47%']")) == 1
}
