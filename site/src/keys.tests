import test_tabs { css, open_tab }
import ./playing { backers, pick, speech, vote }

with test_tabs

test "holding A a little too long still picks Ashby" {
  tab = open_tab("/")
  tab.key_down("a")
  tab.key_repeat("a")
  tab.key_up("a")
  expect backers(tab) == "A"
}

test "every shortcut does the same when it's held as when it's tapped" {
  set_time_limit(2m)
  (tapped, held) = (open_tab("/"), open_tab("/", browser: "slow typist"))

  // This leaves an open motion once all seven councilors have changed sides.
  for tab in [tapped, held] { pick(tab, "ACD") }
  for command in commands() {
    tapped.press(command.keys)
    held.key_down(command.keys)
    held.key_repeat(command.keys)
    held.key_up(command.keys)
    expect held.screen() == tapped.screen()
  }

  expect held.is_visible("17 motions left")
}

test "a key gathers a group that's still in doubt, as a click on a blue pane does" {
  tab = open_tab("/")
  for initials in ["DEFG", "ABDG"] { vote(tab, initials) }
  tab.press("n")
  expect speech(tab).starts_with("This could go either way.")
}

test "N visits each blue pane once before it comes round, and does nothing if there are none" {
  set_time_limit(3m)
  tab = open_tab("/")
  for initials in ["DEFG", "ABDG", "BCEFG"] {
    var visited = Set<Text>()
    for _ in 0..tab.count(css(".pane-open")) {
      tab.press("n")
      expect tab.is_enabled("Call the vote") and not visited.has(backers(tab))
      visited.add(backers(tab))
    }

    vote(tab, initials)
  }

  tab.press("n")
  expect backers(tab) == "BCEFG" and tab.is_visible("15 motions left")
}
