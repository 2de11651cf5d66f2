// The oath's question and verdict, when it lapses, and the message that says so.
import test_tabs { css, open_tab, wait }
import ./meddling { Meddling, meddle, overtake }
import ./playing {
  crosses, go_and_come_back, messages, saved_text, speech, store_save, swear, vote, vote_each,
  write_weights,
}
import ./rules/councils { first_secret, lightest_swapped, settling_motions }

with test_tabs

const no_oath = "No oath was taken here, because the sitting or the weights had changed."

test "numbers that aren't the charter's are correct if they decide everything alike" {
  tab = open_tab("/")
  swear(tab, [1, 3, 0, 3, 2, 2, 35])
  expect speech(tab).starts_with("Your weights are correct.")
  expect tab.is_disabled("Votes of Lady Eze") and not tab.is_visible("Call the vote")
  expect tab.is_focused(css("#desk"))
}

test "swapping the two lightest councilors is wrong about just two coalitions" {
  tab = open_tab("/")
  swear(tab, lightest_swapped)
  expect speech(tab).starts_with("Your weights are wrong")
  expect tab.texts(css(".assessment")) == ["Sworn, and wrong about 2 of the 128 coalitions."]
}

test "backing out of the oath costs nothing" {
  tab = open_tab("/")
  write_weights(tab, [1, 1, 1, 1, 1, 1, 1])
  tab.click("Swear to these")
  expect tab.has_text(css("dialog"), "The evidence is against them.")
  tab.click("Not yet")
  vote(tab, "BEFG")
  expect tab.is_visible("17 motions left")
}

test "with everything settled, the desk turns to other business and the oath is in no doubt" {
  set_time_limit(2m)
  tab = open_tab("/")
  vote_each(tab, settling_motions)
  tab.press("x")
  expect tab.texts(css(".business h2, .wording"))
    == ["Any other business", "That somebody tell us how many votes we all have."]
  expect tab.texts(css(".remaining")) == ["4 arrangements fit"]
  write_weights(tab, first_secret)
  tab.click("Swear to these")
  expect tab.has_text(css("dialog"), "The evidence leaves no doubt about them.")
}

test "an oath lapses if another tab changes the weights while it's being read" {
  tab = open_tab("/")
  write_weights(tab, first_secret)
  tab.click("Swear to these")
  open_tab("/").type("Votes of Lady Eze", "9")
  tab.click("I so swear")
  expect tab.is_visible("Call the vote")
}

test "an oath lapses if another tab's vote refutes it while it's being read" {
  set_time_limit(2m)
  tab = open_tab("/")
  write_weights(tab, lightest_swapped)
  tab.click("Swear to these")
  vote(open_tab("/"), "BCDG")
  expect tab.has_text(css("dialog"), "They fit so far")
  tab.click("I so swear")
  expect tab.texts(css(".assessment")) == ["These contradict motion 1."]
}

test "an oath doesn't lapse for another tab's cross, and the cross is kept" {
  set_time_limit(2m)
  tab = open_tab("/")
  write_weights(tab, first_secret)
  tab.click("Swear to these")
  other = open_tab("/", browser: "other")
  overtake(other, tab)
  other.reload()
  meddle(other, :crosses_out)
  store_save(tab, saved_text(other), is_heard: each(true, false))
  for target in ["I so swear", "Grid"] { tab.click(target) }
  expect speech(tab).starts_with("Your weights are correct.") and crosses(tab) == "D7"
}

test "an oath that lapses for another tab's weight says so, until one is taken" {
  set_time_limit(2m)
  tab = open_tab("/")
  write_weights(tab, first_secret)
  tab.click("Swear to these")
  write_weights(open_tab("/"), [4])
  tab.click("I so swear")
  expect messages(tab) == [no_oath] and tab.is_visible("18 motions left")
  wait(10m)
  expect tab.has_text(css("[aria-live] .toast"), no_oath)
  swear(tab, [3])
  expect messages(tab) == [] and speech(tab).starts_with("Your weights are correct.")
}

test "an oath that lapses for a link and Back says so, and one that's declined doesn't" {
  set_time_limit(2m)
  tab = open_tab("/")
  write_weights(tab, first_secret)
  for target in ["Swear to these", "Not yet"] { tab.click(target) }
  expect messages(tab) == []
  tab.click("Swear to these")
  go_and_come_back(tab, "/?level=old_hand&charter=7", away => away.click("Open it"))
  tab.click("I so swear")
  expect tab.is_visible("Old Hand · Charter 7") and tab.is_visible("14 motions left")
  expect messages(tab) == [no_oath]
}

test "whatever another tab has saved, a yes either takes the oath or says that it hasn't" {
  set_time_limit(5m)
  (tab, other) = (open_tab("/"), open_tab("/", browser: "other"))
  write_weights(tab, first_secret)
  tab.click("Swear to these")
  store_save(other, saved_text(tab))
  meddle(other, each(Meddling.all))
  store_save(tab, saved_text(other), is_heard: each(true, false))
  tab.click("I so swear")
  was_taken = saved_text(tab) != saved_text(other)
  expect was_taken == speech(tab).starts_with("Your weights are correct.")
  expect messages(tab).join("") == if was_taken { "" } else { no_oath }
}

test "word of a lapsed oath goes at OK, and comes back when another lapses" {
  set_time_limit(2m)
  (tab, other) = (open_tab("/"), open_tab("/"))
  write_weights(tab, first_secret)
  for votes in [4, 5] {
    tab.click("Swear to these")
    write_weights(other, [votes])
    tab.click("I so swear")
    expect messages(tab) == [no_oath]
    tab.click("OK")
    expect messages(tab) == [] and tab.value("Votes of Col. Ashby") == "{votes}"
    expect tab.is_enabled("Swear to these")
  }
}

test "word of a lapsed oath stays through a vote, a favor and a weight" {
  set_time_limit(2m)
  tab = open_tab("/")
  write_weights(tab, first_secret)
  tab.click("Swear to these")
  write_weights(open_tab("/"), [4])
  tab.click("I so swear")
  for how in [Meddling.votes, :asks_favor, :pencils] {
    meddle(tab, how)
    expect messages(tab) == [no_oath]
  }
}

test "word of a lapsed oath is given once each time, and outlasts no later oath or refusal" {
  set_time_limit(5m)
  (tab, other) = (open_tab("/"), open_tab("/"))
  write_weights(tab, first_secret)
  for votes in [4, 5] {
    tab.click("Swear to these")
    write_weights(other, [votes])
    tab.click("I so swear")
    expect messages(tab) == [no_oath] and messages(other) == []
  }

  match each("another tab swears", "new council", "Not yet", "escape") {
    "another tab swears" => swear(other, [3])
    "new council" => meddle(tab, :moves_town)
    refusal => {
      tab.click("Swear to these")
      write_weights(other, [3])
      if refusal == "escape" { tab.press(refusal) } else { tab.click(refusal) }
    }
  }

  expect messages(tab) == []
}
