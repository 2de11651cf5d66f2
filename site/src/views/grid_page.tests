import test_tabs { BrowserTab, css, open_tab }
import ../playing { cross, crosses, favors, speech, swear }

with test_tabs

fn open_grid(address: Str) -> BrowserTab {
  tab = open_tab(address)
  tab.click("Grid")
  tab
}

test "crosses are free, are saved, and put a sitting under way until they're all restored" {
  set_time_limit(2m)
  tab = open_grid("/")
  expect tab.count(css(".square")) == 49 and crosses(tab) == ""
  cross(tab, "Gupta", 19)
  cross(tab, "Ashby", 3)
  tab.reload()
  tab.click("Grid")
  expect crosses(tab) == "A3 G19" and favors(tab) == 0 and tab.is_visible("18 motions left")
  expect tab.texts(css(".remaining")) == ["5,040 arrangements fit"]
  tab.visit("/?level=old_hand&charter=42")
  for target in ["Keep my sitting", "Grid"] { tab.click(target) }
  cross(tab, "Gupta", 19)
  expect crosses(tab) == "A3"
  cross(tab, "Ashby", 3)
  tab.visit("/?level=old_hand&charter=42")
  expect tab.is_visible("Old Hand · Charter 42")
}

test "a weight that's crossed out can be sworn to, and then no cross can be changed" {
  set_time_limit(2m)
  tab = open_grid("/")
  cross(tab, "Gupta", 19)
  swear(tab, [3, 10, 1, 11, 6, 7, 19])
  expect speech(tab).starts_with("Your weights are correct.")
  for square in ["Cross out 19 for Miss Gupta", "Cross out 1 for Col. Ashby"] {
    tab.press_in(square, "enter")
    expect tab.is_focused(square) and tab.attribute(square, "aria-disabled") == "true"
  }

  expect crosses(tab) == "G19"
}

test "the grid is one stop for Tab, and the arrows go round it" {
  set_time_limit(2m)
  tab = open_grid("/")
  tab.focus("Cross out 1 for Col. Ashby")
  for key in ["up", "left", "down", "right", "right", "space", "end", "right", "enter"] {
    tab.press(key)
  }

  expect crosses(tab) == "B6 B19"
  expect tab.count(css(".square[tabindex='0']")) == 1
    and tab.is_focused(css(".square[tabindex='0']"))
}
