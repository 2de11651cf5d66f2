import test_tabs { BrowserTab, css, open_tab }
import ../playing {
  backers, begin_council, cost, cross, expect_terms, expect_to_fit, favors, finish, pick, speech,
  strikes, swear, terms, vote, vote_by_keys, vote_each, write_weights,
}
import ../rules/councils { clerks_motions, first_secret, settling_motions }

with test_tabs

test "a suggestion is one favor, however often it's asked for before the next vote" {
  set_time_limit(2m)
  tab = open_tab("/")
  expect terms(tab) == "0 favors asked (0 spent in all). {cost}"
  tab.click("Suggest a motion")
  expect speech(tab)
    == "I suggest Ashby, Bloom, Crumb, Dunn and Eze. It passes in 2,400 of 5,040 arrangements, and no group splits them more evenly."
  expect backers(tab) == "ABCDE" and favors(tab) == 1 and tab.is_visible("18 motions left")
  tab.press("x")
  tab.reload()
  expect backers(tab) == "" and favors(tab) == 1
  tab.click("Suggest a motion")
  expect backers(tab) == "ABCDE" and favors(tab) == 1
  tab.click("Call the vote")
  expect speech(tab).starts_with("The motion has failed.")
  tab.click("Suggest a motion")
  expect backers(tab) == "ABCDF" and speech(tab).contains(" 1,056 of 2,640 ") and favors(tab) == 2

  // Another group gets no odds until it has been put.
  pick(tab, "ABCDEF")
  expect speech(tab).starts_with("This could go either way.")
  expect not speech(tab).bytes.any(byte => byte.is_digit())
  tab.click("Call the vote")
  expect favors(tab) == 2 and tab.is_visible("16 motions left")
}

test "a favor alone puts a sitting under way" {
  tab = open_tab("/")
  tab.click("Suggest a motion")
  tab.visit("/?level=old_hand&charter=42")
  expect tab.is_visible("Open the charter in this link?")
}

test "nothing is suggested once everything is settled, or after the oath" {
  set_time_limit(2m)
  tab = open_tab("/")
  vote_each(tab, settling_motions)
  expect tab.is_disabled("Suggest a motion")
  swear(tab, first_secret)
  expect not tab.is_visible("Suggest a motion") and favors(tab) == 0
}

test "motions and favors are spent alike, and nothing that's free is" {
  set_time_limit(2m)
  tab = open_tab("/")
  tab.click("Grid")
  expect_terms(tab, "0 favors asked (0 spent in all). {cost}")
  for _ in 0..2 {
    tab.click("Suggest a motion")
    expect_terms(tab, "1 favor asked (1 spent in all). {cost}")
  }

  for target in ["Call the vote", "Look into Col. Ashby"] {
    tab.click(target)
    expect_terms(tab, "1 favor asked (2 spent in all). {cost}")
  }

  cross(tab, "Dunn", 7)
  write_weights(tab, [3])
  expect_terms(tab, "1 favor asked (2 spent in all). {cost}")
  swear(tab, first_secret)
  expect_terms(tab, "1 favor asked (2 spent in all).")
}

const notice = "The pace is out of reach, so ask as many favors as you like."

// Puts the motions that the clerk would have, without asking him, and is never given the notice.
fn settle_in_par() -> BrowserTab {
  tab = open_tab("/")
  tab.click("Grid")
  for at, initials in clerks_motions {
    vote(tab, initials)
    expect_terms(tab, "0 favors asked ({at + 1} spent in all). {cost}")
  }

  expect speech(tab).ends_with("Every coalition is now settled.")
  tab
}

fn take_suggestions(tab: BrowserTab, count: Int) {
  for _ in 0..count {
    for target in ["Suggest a motion", "Call the vote"] { tab.click(target) }
  }
}

test "there's no notice at exactly par, and the pace is won" {
  set_time_limit(2m)
  tab = settle_in_par()
  finish(tab, first_secret, "ABDG")
  expect tab.count(css(".won")) == 3
}

test "one over par, the notice stays through a reload and in another tab, until the oath" {
  set_time_limit(3m)
  tab = settle_in_par()
  watching = open_tab("/")
  tab.click("Look into Rev. Dunn")
  expect_terms(tab, "1 favor asked (12 spent in all). {notice}")
  tab.reload()
  for shown in [tab, watching, open_tab("/")] {
    shown.click("Grid")
    expect_terms(shown, "1 favor asked (12 spent in all). {notice}")
  }

  tab.click("Look into Col. Ashby")
  expect_terms(tab, "2 favors asked (13 spent in all). {notice}")
  swear(tab, first_secret)
  for shown in [tab, watching] { expect_terms(shown, "2 favors asked (13 spent in all).") }
  pick(tab, "ABDG")
  for target in ["Put the bill", "Read the Gazette"] { tab.click(target) }
  expect tab.has_text(css(".verdicts"), "You put 11 motions and asked 2 favors.")
  expect tab.texts(css("h3:has(.won)")) == ["The weights", "The bill"]
  expect_terms(tab, "2 favors asked (13 spent in all).")
}

// Until the eighth vote, some arrangement that fits has a par of 12.
test "the notice comes while motions are still open, and a new sitting has none" {
  set_time_limit(3m)
  tab = open_tab("/")
  tab.click("Grid")
  take_suggestions(tab, 4)
  expect_terms(tab, "4 favors asked (8 spent in all). {cost}")
  take_suggestions(tab, 2)
  expect_terms(tab, "6 favors asked (12 spent in all). {cost}")
  tab.click("Suggest a motion")
  expect_terms(tab, "7 favors asked (13 spent in all). {notice}")
  take_suggestions(tab, 5)
  expect_terms(tab, "11 favors asked (22 spent in all). {notice}")
  begin_council(tab, 1)
  tab.click("Grid")
  expect_terms(tab, "0 favors asked (0 spent in all). {cost}")
}

test "at midnight the notice is there, and a favor is still given and counted" {
  set_time_limit(2m)
  tab = open_tab("/?level=old_hand&charter=7")
  tab.click("Grid")
  vote_by_keys(tab, 14)
  expect tab.is_visible("Midnight")
  expect_terms(tab, "0 favors asked (14 spent in all). {notice}")
  tab.click("Look into Rev. Dunn")
  expect strikes(tab) == "D9 D10 D11 D12 D16 D17"
  expect_terms(tab, "1 favor asked (15 spent in all). {notice}")
}

// This charter's par is 14, which is the most that it could be. Some that fit would take 16.
test "at Chief Whip the notice comes with the fifteenth, and fits any width" {
  set_time_limit(4m)
  tab = open_tab("/?level=whip&charter=29")
  tab.click("Grid")
  take_suggestions(tab, 5)
  expect_terms(tab, "5 favors asked (10 spent in all). {cost}")
  take_suggestions(tab, 2)
  expect_terms(tab, "7 favors asked (14 spent in all). {cost}")
  tab.click("Suggest a motion")
  expect_terms(tab, "8 favors asked (15 spent in all). {notice}")
  take_suggestions(tab, 2)
  expect_terms(tab, "9 favors asked (18 spent in all). {notice}")
  expect_to_fit(tab, ".favors", "button, p, .favor-count, .pace-notice")
  expect_to_fit(tab, ".notebook", ".note, .favor-count, .pace-notice")
}

test "one live region has the notice and nothing else, and it's there beforehand" {
  set_time_limit(2m)
  tab = open_tab("/")
  tab.click("Grid")
  take_suggestions(tab, 6)
  announced = css(".pace-notice[role=status], [role=status] .pace-notice")
  expect tab.texts(announced) == [""]
  for _ in 0..2 {
    take_suggestions(tab, 1)
    expect tab.texts(announced) == [notice] and tab.count(css(".favors [role=status]")) == 1
    expect tab.texts(css("#favor-terms, #grid-terms")).all(words => words.ends_with("in all)."))
  }
}

test "How to play explains the grid, both favors, their cost, the notice and the review" {
  tab = open_tab("/")
  tab.click("How to play")
  for words in [
    "Use the grid",
    "suggest a motion",
    "look into a councilor",
    "against par",
    "spent in all",
    "pace is out of reach",
    "paper reviews",
  ] {
    expect tab.has_text(css(".help"), words)
  }
}

test "on a phone, the buttons stay under a thumb as the clerk suggests and announces" {
  set_time_limit(2m)
  tab = open_tab("/")
  tab.resize(each(320, 375), 1200)
  gavel = tab.bounding_box("Call the vote")
  for target in ["Suggest a motion", "Call the vote", "Suggest a motion"] {
    tab.click(target)
    expect tab.bounding_box("Call the vote") == gavel
  }

  vote(tab, "ABCDEF")
  expect speech(tab).ends_with("is essential.") and tab.bounding_box("Call the vote") == gavel
}
