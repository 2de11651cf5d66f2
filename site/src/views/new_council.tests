import test_tabs { css, open_tab }
import ../playing { backers, begin_council, pick, store_save, swear, vote, write_weights, written_weights }
import ../rules/councils { all_nines }

with test_tabs

test "a new council starts afresh, at the level and number that were chosen" {
  set_time_limit(2m)
  tab = open_tab("/")
  vote(tab, "BEFG")
  write_weights(tab, [5])
  tab.click("Weight of 7")
  tab.click("New council")
  expect tab.is_visible("This abandons the sitting that you’ve begun.")
  tab.click(css("b", text: "Chief Whip"))
  tab.type(css("dialog input"), "3")
  tab.click("Begin")
  expect tab.is_visible("Chief Whip · Charter 3")
  expect tab.texts(css(".clock figcaption *")) == ["9:30 pm", "15 motions left"]
  expect tab.texts(css(".charter li")) == ["1", "2", "5", "7", "10", "14", "16", "17"]
  expect tab.texts(css(".remaining")) == ["40,320 arrangements fit"]
  tab.click("Weigh Lady Eze")
  expect backers(tab) == "" and written_weights(tab).join("") == ""
}

test "a number that isn't a charter's starts nothing, and nor does canceling" {
  tab = open_tab("/")
  vote(tab, "BEFG")
  tab.click("New council")
  tab.type(css("dialog input"), each("", "0", "1000", "ten"))
  tab.press("enter")
  tab.click("Cancel")
  expect tab.is_visible("17 motions left")
}

test "the paper offers a link to the same charter, and another game" {
  tab = open_tab("/?level=old_hand&charter=42")
  swear(tab, all_nines)
  pick(tab, "ABCDEFG")
  for target in ["Put the bill", "Read the Gazette", "Copy a link to this charter"] {
    tab.click(target)
  }

  link = tab.copied() else panic("nothing was copied")
  expect link.starts_with("http") and link.ends_with("/?level=old_hand&charter=42")
  tab.click("Play again")
  tab.click("Begin")
  expect tab.count(css("dialog")) == 0 and tab.is_visible("Call the vote")
}

test "a link asks before it replaces a sitting, and asks only once" {
  tab = open_tab("/")
  vote(tab, "BEFG")
  (answer, edition) =
    each(("Open it", "Old Hand · Charter 42"), ("Keep my sitting", "Newcomer · Charter 1"))
  other = open_tab("/?level=old_hand&charter=42")
  other.click(answer)
  other.reload()
  expect other.is_visible(edition) and other.count(css("dialog")) == 0
}

test "a broken link, or one to the current charter, leaves the sitting alone" {
  vote(open_tab("/"), "BEFG")
  tab = open_tab(
    each("/?level=whip&charter=0", "/?level=king&charter=5", "/?level=newcomer&charter=1")
  )
  expect tab.is_visible("17 motions left") and tab.count(css("dialog")) == 0
}

test "an oath begins a sitting, even without a motion" {
  tab = open_tab("/")
  swear(tab, all_nines)
  tab.click("New council")
  expect tab.is_visible("This abandons the sitting that you’ve begun.")
}

// The page draws puzzles up in JavaScript, and has to get what puzzle.tests gets in native code.
test "a link gives the same secret and prices in the browser, at every level" {
  set_time_limit(2m)
  (level, held, prices) = each(
    ("newcomer", [11, 5, 1, 16, 14, 3, 19], [8, 6, 3, 11, 11, 3, 10]),
    ("old_hand", [11, 2, 10, 15, 1, 14, 20], [10, 2, 6, 12, 1, 12, 12]),
    ("whip", [1, 16, 10, 5, 9, 18, 12], [2, 12, 9, 7, 6, 12, 7]),
  )
  tab = open_tab("/?level={level}&charter=999")
  swear(tab, held)
  expect tab.texts(css(".price")) == prices.map(price => price.with_noun("guinea", "guineas"))
  pick(tab, "ABCDEFG")
  for target in ["Put the bill", "Read the Gazette"] { tab.click(target) }
  expect tab.is_visible("Right about all 128 coalitions, with the charter’s very numbers.")
}

test "a link asks before it discards weights that are only penciled in" {
  write_weights(open_tab("/"), [3, 10])
  tab = open_tab("/?level=old_hand&charter=42")
  expect tab.is_visible("Open the charter in this link?")
  tab.click("Keep my sitting")
  expect written_weights(tab) == ["3", "10", "", "", "", "", ""]
  tab.click("New council")
  expect tab.is_visible("This abandons the sitting that you’ve begun.")
}

test "a link asks again if the sitting has moved on, and can then be opened" {
  set_time_limit(2m)
  tab = open_tab("/")
  vote(tab, "BEFG")
  invited = open_tab("/?level=old_hand&charter=42")
  vote(tab, "BCDG")
  invited.click("Open it")
  expect tab.is_visible("16 motions left")
  invited.click("Open it")
  expect tab.is_visible("Old Hand · Charter 42") and invited.address() == "/"
}

test "a link opens even if the save can't be read, or nothing can be saved" {
  tab = open_tab("/")
  if each(true, false) { store_save(tab, "nonsense") }
  tab.set_storage_full(each(true, false))
  tab.visit("/?level=old_hand&charter=42")
  expect tab.is_visible("Old Hand · Charter 42")
}

test "a weight that was picked up isn't carried into a replay of the same charter" {
  tab = open_tab("/")
  tab.click("Weight of 7")
  begin_council(tab, 1)
  tab.click("Weigh Lady Eze")
  expect written_weights(tab).join("") == ""
}

test "whatever was left half done, a new council looks just like a first visit to its charter" {
  set_time_limit(3m)
  tab = open_tab("/")
  tab.click(
    each(
      "Weight of 3",
      "Weigh Lady Eze",
      "Findings",
      "Lady Eze",
      "Suggest a motion",
      "Look into a councilor…",
    )
  )
  number = each(1, 2)
  begin_council(tab, number)
  expect tab.screen() == open_tab("/?level=newcomer&charter={number}", browser: "new").screen()
}
