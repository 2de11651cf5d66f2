// Until the oath, nothing on the page tells one secret from another that gives the same results.
import json
import test_tabs { BrowserTab, css, open_tab }
import ./playing { pick, store_save, vote, write_weights }
import ./rules/councils { first_secret, lightest_swapped }
import ./rules/par { par_motions }
import ./rules/puzzle { draw_up }
import ./rules/saved { Saved }
import ./rules/sitting { Sitting }

with test_tabs

// The first charter, with a different weight and price for every councilor, and a different par.
fn open_other_town() -> BrowserTab {
  var puzzle = draw_up(:newcomer, 1)
  puzzle.held = [1, 19, 3, 6, 11, 10, 7]
  puzzle.prices = [2, 12, 4, 5, 8, 6, 7]
  puzzle.par = 5
  tab = open_tab("/", browser: "other town")
  store_save(tab, json.encode(Saved { sitting: Sitting(puzzle) }))
  tab
}

test "two secrets that give the same results look the same until the oath" {
  set_time_limit(2m)
  tabs = [open_tab("/"), open_other_town()]
  expect tabs[0].screen() == tabs[1].screen()
  for initials in ["BEFG", "BCDG", "ABCDE"] {
    for tab in tabs { vote(tab, initials) }
    expect tabs[0].screen() == tabs[1].screen()
  }

  for target in ["Suggest a motion", "Grid", "Look into Miss Gupta", "Look into Mayor Crumb"] {
    for tab in tabs { tab.click(target) }
    expect tabs[0].screen() == tabs[1].screen()
  }

  // These weights are right in just one of the towns, and each of these groups would pass in one.
  for tab in tabs { write_weights(tab, first_secret) }
  for initials in ["ABDG", "ABCDEF"] {
    for tab in tabs { pick(tab, initials) }
    expect tabs[0].screen() == tabs[1].screen()
  }

  for target in ["Findings", "Swear to these"] {
    for tab in tabs { tab.click(target) }
    expect tabs[0].screen() == tabs[1].screen()
  }

  for tab in tabs { tab.click("I so swear") }
  expect tabs[0].has_text(css(".assessment"), "Sworn, and right")
  expect tabs[1].has_text(css(".assessment"), "Sworn, and wrong")
}

// The two arrangements give the same results until the ninth suggestion.
test "the notice on pace doesn't tell a par of 10 from a par of 11" {
  set_time_limit(3m)
  var puzzle = draw_up(:newcomer, 1)
  puzzle.held = lightest_swapped
  puzzle.par = par_motions(puzzle.charter, puzzle.held).size
  expect puzzle.par == 10
  tabs = [open_tab("/"), open_tab("/", browser: "other town")]
  store_save(tabs[1], json.encode(Saved { sitting: Sitting(puzzle) }))
  for _ in 0..7 {
    for target in ["Suggest a motion", "Call the vote"] {
      for tab in tabs { tab.click(target) }
      expect tabs[0].screen() == tabs[1].screen()
    }
  }

  expect tabs[0].screen().contains("The pace is out of reach")
}
