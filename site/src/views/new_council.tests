import test_tabs { css, open_tab }
import ../playing { backers, begin_council, swear, vote, write_weights, written_weights }
import ../rules/councils { all_nines }

with test_tabs

test "a new council starts afresh, at the level and number that were chosen" {
  set_time_limit(2m)
  tab = open_tab("/")
  vote(tab, "BEFG")
  write_weights(tab, [5])
  tab.click("Weight of 7")
  tab.click("New council")
  expect tab.is_visible("This abandons the sitting that you’ve begun.")
  tab.click(css("b", text: "Chief Whip"))
  tab.type(css("dialog input"), "3")
  tab.click("Begin")
  expect tab.is_visible("Chief Whip · Charter 3")
  expect tab.texts(css(".clock figcaption *")) == ["9:30 pm", "15 motions left"]
  expect tab.texts(css(".charter li")) == ["1", "2", "5", "7", "10", "14", "16", "17"]
  expect tab.texts(css(".remaining")) == ["40,320 arrangements fit"]
  tab.click("Weigh Lady Eze")
  expect backers(tab) == "" and written_weights(tab).join("") == ""
}

test "a number that isn't a charter's starts nothing, and nor does canceling" {
  tab = open_tab("/")
  vote(tab, "BEFG")
  tab.click("New council")
  tab.type(css("dialog input"), each("", "0", "1000", "ten"))
  tab.press("enter")
  tab.click("Cancel")
  expect tab.is_visible("17 motions left")
}

test "an oath begins a sitting, even without a motion" {
  tab = open_tab("/")
  swear(tab, all_nines)
  tab.click("New council")
  expect tab.is_visible("This abandons the sitting that you’ve begun.")
}

test "a weight that was picked up isn't carried into a replay of the same charter" {
  tab = open_tab("/")
  tab.click("Weight of 7")
  begin_council(tab, 1)
  tab.click("Weigh Lady Eze")
  expect written_weights(tab).join("") == ""
}

test "whatever was left half done, a new council looks just like a first visit to its charter" {
  set_time_limit(3m)
  tab = open_tab("/")
  tab.click(
    each(
      "Weight of 3",
      "Weigh Lady Eze",
      "Findings",
      "Lady Eze",
      "Suggest a motion",
      "Look into a councilor…",
    )
  )
  number = each(1, 2)
  begin_council(tab, number)
  expect tab.screen() == open_tab("/?level=newcomer&charter={number}", browser: "new").screen()
}
