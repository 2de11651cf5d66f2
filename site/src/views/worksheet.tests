import test_tabs { css, open_tab }
import ../playing {
  begin_council, names, pick, rows, vote, vote_each, write_weights, written_weights,
}
import ../rules/councils { first_secret }

with test_tabs

const prompt = "Pick a weight, then a face, or type any whole number. Pick two faces to swap them."

fn complaint(whom: Str) -> Text {
  "What’s written for {whom} can’t be read. A weight is a whole number from 0 to 999."
}

test "weights are handed out in either order, swapped, and kept" {
  tab = open_tab("/")
  for target in ["Weight of 19", "Weigh Col. Ashby", "Weigh Mayor Crumb", "Weight of 3"] {
    tab.click(target)
  }

  expect written_weights(tab) == ["19", "", "3", "", "", "", ""]
  for target in ["Weight of 19", "Weigh Mayor Crumb"] { tab.click(target) }
  expect written_weights(tab) == ["3", "", "19", "", "", "", ""]
  for target in ["Weigh Mayor Crumb", "Weigh Miss Gupta"] { tab.click(target) }
  tab.reload()
  expect written_weights(tab) == ["3", "", "", "", "", "", "19"]
  expect tab.texts(css(".tray .used")) == ["3", "19"]
  expect tab.texts(css("[aria-label='Miss Gupta'] .guess")) == ["19"]
}

test "a move that's given up halfway changes nothing" {
  tab = open_tab("/")
  tab.click("Weight of 7")
  match each(0..4) {
    0 => tab.click("Weight of 7")
    1 => tab.press("escape")
    2 => tab.click("Votes of Lady Eze")
    else => for stroke in ["5", "backspace"] { tab.press_in("Votes of Lady Eze", stroke) }
  }

  tab.click("Weigh Col. Ashby")
  expect written_weights(tab).join("") == ""
}

test "anything but a whole number holds up the oath" {
  tab = open_tab("/")
  write_weights(tab, first_secret)
  expect tab.texts(css(".assessment")) == ["These fit so far, with 63 coalitions still unknown."]
  entry = each("", "x", "-1", "2.5")
  tab.type("Votes of Lady Eze", entry)
  expect tab.texts(css(".assessment")) == [if entry == "" { prompt } else { complaint("Eze") }]
  expect tab.is_disabled("Swear to these")
  expect tab.count(css("[aria-invalid=true]")) == (if entry == "" { 0 } else { 1 })
}

test "the minutes are added up with the player's weights, and clashes are marked" {
  tab = open_tab("/")
  vote_each(tab, ["BEFG", "BCDG", "ABCDE"])
  write_weights(tab, [7, 10, 3, 11, 6, 1, 19])
  tab.type("Votes of Col. Ashby", "")
  expect rows(tab, ".minute-book") == [
    "3 ✓ 10 3 11 6 · · ? Failed",
    "2 · 10 3 11 · · 19 43 ✗ Failed",
    "1 · 10 · · 6 1 19 36 ✗ Passed",
  ]
  expect tab.texts(css(".assessment")) == ["These contradict motions 1 and 2."]
  tab.type("Votes of Capt. Finch", "7")
  expect tab.texts(css(".assessment")) == ["These contradict motion 2."]
  pick(tab, "BEFG")
  expect tab.texts(css(".forecast.enough")) == ["42 votes by your weights, with 42 needed"]
  pick(tab, "BEG")
  expect tab.texts(css(".forecast:not(.enough)")) == ["35 votes by your weights, with 42 needed"]
}

test "made-up numbers are checked against the clerk's rulings too" {
  tab = open_tab("/")
  write_weights(tab, [21, 21, 1, 1, 1, 1, 1])
  expect tab.texts(css(".assessment"))
    == ["These go against the clerk’s ruling on Ashby and Bloom."]
}

test "a weight can be handed to Mrs. Bloom with Tab and Enter" {
  tab = open_tab("/")
  tab.press_in("Weight of 19", "enter")
  for _ in 0..3 { tab.press("tab") }
  expect tab.is_focused("Weigh Mrs. Bloom")
  tab.press("enter")
  expect written_weights(tab) == ["", "19", "", "", "", "", ""]
}

test "a move between any face and the buttons before or after it is the same by keys as by clicks" {
  set_time_limit(3m)
  (mouse, keyboard) = (open_tab("/"), open_tab("/", browser: "keyboard"))
  for tab in [mouse, keyboard] { write_weights(tab, [1, 3, 6, 7, 10, 11, 19]) }
  (first, toward) =
    each(("Weight of 19", "tab"), ("Weigh Col. Ashby", "tab"), ("Weigh Miss Gupta", "shift+tab"))
  for name in names {
    second = "Weigh {name}"
    for target in [first, second] { mouse.click(target) }
    keyboard.press_in(first, "enter")
    while not keyboard.is_focused(second) { keyboard.press(toward) }
    keyboard.press("enter")
    expect written_weights(keyboard) == written_weights(mouse)
  }
}

test "the notebook names those whose entries can't be read, until they're mended" {
  set_time_limit(2m)
  tab = open_tab("/")
  write_weights(tab, first_secret)
  tab.type("Votes of Mrs. Bloom", "-1")
  tab.type("Votes of Lady Eze", "1.5")
  expect tab.texts(css(".assessment")) == [complaint("Bloom and Eze")]
  expect tab.is_disabled("Swear to these")
  tab.type("Votes of Mrs. Bloom", "")
  expect tab.texts(css(".assessment")) == [complaint("Eze")]
  tab.type("Votes of Lady Eze", "006")
  expect tab.texts(css(".assessment")) == [prompt]
}

test "an entry is named and marked just when it's neither a weight nor blank, beside any clash" {
  set_time_limit(3m)
  tab = open_tab("/")
  clash: List<Text> = if each(false, true) { ["These contradict motion 1."] } else { [] }
  if not clash.is_empty() { vote(tab, "BEFG") }
  write_weights(tab, [1, 1, 1, 1, 1, 1, 1])
  tab.type("Votes of Col. Ashby", "")
  bad: List<Text> = ["-1", "1.5", "abc", "1 2", "1e2", "-", "7."]
  fine: List<Text> = ["", "   ", "\u{a0}", "0", "999", " 7 ", "007", "+7", "-0"]
  for entry in bad + fine {
    tab.type("Votes of Mayor Crumb", entry)
    said = if bad.has(entry) { [complaint("Crumb")] + clash } else { clash }
    expect tab.texts(css(".assessment")) == [if said.is_empty() { prompt } else { said.join(" ") }]
    expect tab.count(css("[aria-invalid=true]")) == (if bad.has(entry) { 1 } else { 0 })
  }
}

test "a weight that was picked up is put down at the oath" {
  tab = open_tab("/")
  write_weights(tab, first_secret)
  for target in ["Weight of 3", "Swear to these", "I so swear"] { tab.click(target) }
  expect tab.attribute("Weight of 3", "aria-pressed") == "false"
}

test "any pick ends for good with an oath, whichever tab takes it" {
  set_time_limit(3m)
  tab = open_tab("/")
  write_weights(tab, first_secret)
  tab.click(each("Weight of 3", "Weigh Lady Eze"))
  pressed = css(".worksheet [aria-pressed=true]")
  expect tab.count(pressed) == 1
  swearer = if each(true, false) { tab } else { open_tab("/") }
  for target in ["Swear to these", "I so swear"] { swearer.click(target) }
  expect tab.count(pressed) == 0
  begin_council(swearer, 1)
  expect tab.is_enabled("Weight of 3") and tab.count(pressed) == 0
}

test "an entry of more than three characters is kept and judged whole" {
  set_time_limit(3m)
  tab = open_tab("/")
  write_weights(tab, first_secret)
  for entry in ["1000", "12345", "19{" ".repeat(20)}5"] {
    tab.type("Votes of Miss Gupta", entry)
    for is_reloaded in [false, true] {
      if is_reloaded { tab.reload() }
      expect tab.value("Votes of Miss Gupta") == entry and tab.is_disabled("Swear to these")
      expect tab.texts(css(".assessment")) == [complaint("Gupta")]
    }
  }

  for entry in ["  19", "0019"] {
    tab.type("Votes of Miss Gupta", entry)
    expect tab.texts(css("[aria-label='Miss Gupta'] .guess")) == ["19"]
  }

  for target in ["Swear to these", "I so swear"] { tab.click(target) }
  expect tab.texts(css(".assessment")) == ["Sworn, and right about all 128 coalitions."]
}

test "a pasted number is read as itself or not at all, however it's padded" {
  set_time_limit(3m)
  tab = open_tab("/")
  (spaces, zeros) = each((" ", ""), ("", "0".repeat(300)), ("\u{a0} \u{3000}", "00"))
  for number in [0, 10, 999, 1000, 65535] {
    padded = "{spaces}{zeros}{number}{spaces}"

    // What comes last counts, however far along it is.
    for (entry, is_weight) in [(padded, number <= 999), ("{padded}{" ".repeat(5000)}5", false)] {
      tab.type("Votes of Lady Eze", "")
      tab.paste("Votes of Lady Eze", entry)
      expect tab.texts(css(".guess")).join("") == if is_weight { "{number}" } else { "" }
      expect tab.texts(css(".assessment")) == [if is_weight { prompt } else { complaint("Eze") }]
      expect tab.value("Votes of Lady Eze") == entry
    }
  }
}
