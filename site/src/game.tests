import test_tabs { BrowserTab, css, open_tab }
import ./playing { pick, vote, write_weights }

with test_tabs

// The first charter, with a different weight and price for every councilor, and a different par.
fn open_other_town() -> BrowserTab {
  var puzzle = draw_up(:newcomer, 1)
  puzzle.held = [1, 19, 3, 6, 11, 10, 7]
  puzzle.prices = [2, 12, 4, 5, 8, 6, 7]
  puzzle.par = 5
  tab = open_tab("/", browser: "other town")
  tab.store(:local, "sitting", json.encode(Saved { sitting: Sitting(puzzle) }))
  tab
}

test "two secrets that give the same results look the same until the oath" {
  set_time_limit(2m)
  tabs = [open_tab("/"), open_other_town()]
  expect tabs[0].screen() == tabs[1].screen()
  for initials in ["BEFG", "BCDG", "ABCDE"] {
    for tab in tabs { vote(tab, initials) }
    expect tabs[0].screen() == tabs[1].screen()
  }

  // These weights are right in just one of the towns, and each of these groups would pass in one.
  for tab in tabs { write_weights(tab, [3, 10, 1, 11, 6, 7, 19]) }
  for initials in ["ABDG", "ABCDEF"] {
    for tab in tabs { pick(tab, initials) }
    expect tabs[0].screen() == tabs[1].screen()
  }

  for target in ["Findings", "Swear to these"] {
    for tab in tabs { tab.click(target) }
    expect tabs[0].screen() == tabs[1].screen()
  }

  for tab in tabs { tab.click("I so swear") }
  expect tabs[0].has_text(css(".assessment"), "Sworn, and right")
  expect tabs[1].has_text(css(".assessment"), "Sworn, and wrong")
}
