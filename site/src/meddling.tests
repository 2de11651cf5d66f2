// Ways for another tab to get in before the one that's being tested.
import test_tabs { BrowserTab, open_tab }
import ./playing { begin_council, cross, pick, saved_text, store_save, swear, vote, write_weights }
import ./rules/councils { all_nines, first_secret }

// Gives a tab what another has saved before it can hear of that, as when both act at once.
pub fn overtake(slow: BrowserTab, quick: BrowserTab) {
  store_save(slow, saved_text(quick), is_heard: false)
}

// Each kind of thing that another tab can save.
pub table Meddling | changes_sitting: Bool {
  pencils          | false
  crosses_out      | false
  votes            | true
  asks_favor       | true
  swears           | true
  puts_bill        | true
  moves_town       | true
}

pub fn meddle(tab: BrowserTab, how: Meddling) {
  match how {
    :pencils => write_weights(tab, [19])
    :crosses_out => {
      tab.click("Grid")
      cross(tab, "Dunn", 7)
    }
    :votes => vote(tab, "ABCDE")
    :asks_favor => tab.click("Suggest a motion")
    :swears => swear(tab, all_nines)
    :puts_bill => {
      swear(tab, all_nines)
      pick(tab, "ABDG")
      tab.click("Put the bill")
    }
    :moves_town => {
      begin_council(tab, 2)
      write_weights(tab, first_secret)
    }
  }
}

// Has another tab save, either in time for this one to show it or just too late.
pub fn interrupt(tab: BrowserTab, how: Meddling, is_heard: Bool) {
  other = open_tab("/", browser: "other")
  meddle(other, how)
  store_save(tab, saved_text(other), is_heard: is_heard)
}
