// The count of what's been spent, and the notice that the pace is out of reach.
import test_tabs { BrowserTab, css, open_tab }
import ../playing {
  begin_council, cost, cross, expect_terms, expect_to_fit, finish, pick, speech, strikes, swear,
  vote, vote_by_keys, write_weights,
}
import ../rules/councils { clerks_motions, first_secret }

with test_tabs

const notice = "The pace is out of reach, so ask as many favors as you like."

// Puts the motions that the clerk would have, without asking him, and is never given the notice.
fn settle_in_par() -> BrowserTab {
  tab = open_tab("/")
  tab.click("Grid")
  for at, initials in clerks_motions {
    vote(tab, initials)
    expect_terms(tab, "0 favors asked ({at + 1} spent in all). {cost}")
  }

  expect speech(tab).ends_with("Every coalition is now settled.")
  tab
}

fn take_suggestions(tab: BrowserTab, count: Int) {
  for _ in 0..count {
    for target in ["Suggest a motion", "Call the vote"] { tab.click(target) }
  }
}

test "motions and favors are spent alike, and nothing that's free is" {
  set_time_limit(2m)
  tab = open_tab("/")
  tab.click("Grid")
  expect_terms(tab, "0 favors asked (0 spent in all). {cost}")
  for _ in 0..2 {
    tab.click("Suggest a motion")
    expect_terms(tab, "1 favor asked (1 spent in all). {cost}")
  }

  for target in ["Call the vote", "Look into Col. Ashby"] {
    tab.click(target)
    expect_terms(tab, "1 favor asked (2 spent in all). {cost}")
  }

  cross(tab, "Dunn", 7)
  write_weights(tab, [3])
  expect_terms(tab, "1 favor asked (2 spent in all). {cost}")
  swear(tab, first_secret)
  expect_terms(tab, "1 favor asked (2 spent in all).")
}

test "there's no notice at exactly par, and the pace is won" {
  set_time_limit(2m)
  tab = settle_in_par()
  finish(tab, first_secret, "ABDG")
  expect tab.count(css(".won")) == 3
}

test "one over par, the notice stays through a reload and in another tab, until the oath" {
  set_time_limit(3m)
  tab = settle_in_par()
  watching = open_tab("/")
  tab.click("Look into Rev. Dunn")
  expect_terms(tab, "1 favor asked (12 spent in all). {notice}")
  tab.reload()
  for shown in [tab, watching, open_tab("/")] {
    shown.click("Grid")
    expect_terms(shown, "1 favor asked (12 spent in all). {notice}")
  }

  tab.click("Look into Col. Ashby")
  expect_terms(tab, "2 favors asked (13 spent in all). {notice}")
  swear(tab, first_secret)
  for shown in [tab, watching] { expect_terms(shown, "2 favors asked (13 spent in all).") }
  pick(tab, "ABDG")
  for target in ["Put the bill", "Read the Gazette"] { tab.click(target) }
  expect tab.has_text(css(".verdicts"), "You put 11 motions and asked 2 favors.")
  expect tab.texts(css("h3:has(.won)")) == ["The weights", "The bill"]
  expect_terms(tab, "2 favors asked (13 spent in all).")
}

// Until the eighth vote, some arrangement that fits has a par of 12.
test "the notice comes while motions are still open, and a new sitting has none" {
  set_time_limit(3m)
  tab = open_tab("/")
  tab.click("Grid")
  take_suggestions(tab, 4)
  expect_terms(tab, "4 favors asked (8 spent in all). {cost}")
  take_suggestions(tab, 2)
  expect_terms(tab, "6 favors asked (12 spent in all). {cost}")
  tab.click("Suggest a motion")
  expect_terms(tab, "7 favors asked (13 spent in all). {notice}")
  take_suggestions(tab, 5)
  expect_terms(tab, "11 favors asked (22 spent in all). {notice}")
  begin_council(tab, 1)
  tab.click("Grid")
  expect_terms(tab, "0 favors asked (0 spent in all). {cost}")
}

test "at midnight the notice is there, and a favor is still given and counted" {
  set_time_limit(2m)
  tab = open_tab("/?level=old_hand&charter=7")
  tab.click("Grid")
  vote_by_keys(tab, 14)
  expect tab.is_visible("Midnight")
  expect_terms(tab, "0 favors asked (14 spent in all). {notice}")
  tab.click("Look into Rev. Dunn")
  expect strikes(tab) == "D9 D10 D11 D12 D16 D17"
  expect_terms(tab, "1 favor asked (15 spent in all). {notice}")
}

// This charter's par is 14, which is the most that it could be. Some that fit would take 16.
test "at Chief Whip the notice comes with the fifteenth, and fits any width" {
  set_time_limit(4m)
  tab = open_tab("/?level=whip&charter=29")
  tab.click("Grid")
  take_suggestions(tab, 5)
  expect_terms(tab, "5 favors asked (10 spent in all). {cost}")
  take_suggestions(tab, 2)
  expect_terms(tab, "7 favors asked (14 spent in all). {cost}")
  tab.click("Suggest a motion")
  expect_terms(tab, "8 favors asked (15 spent in all). {notice}")
  take_suggestions(tab, 2)
  expect_terms(tab, "9 favors asked (18 spent in all). {notice}")
  expect_to_fit(tab, ".favors", "button, p, .favor-count, .pace-notice")
  expect_to_fit(tab, ".notebook", ".note, .favor-count, .pace-notice")
}

test "one live region has the notice and nothing else, and it's there beforehand" {
  set_time_limit(2m)
  tab = open_tab("/")
  tab.click("Grid")
  take_suggestions(tab, 6)
  announced = css(".pace-notice[role=status], [role=status] .pace-notice")
  expect tab.texts(announced) == [""]
  for _ in 0..2 {
    take_suggestions(tab, 1)
    expect tab.texts(announced) == [notice] and tab.count(css(".favors [role=status]")) == 1
    expect tab.texts(css("#favor-terms, #grid-terms")).all(words => words.ends_with("in all)."))
  }
}
