import test_tabs { css, open_tab }
import ./playing { messages, saved_text, vote }

with test_tabs

const complaint = "That link couldn’t be read, so the page opened at Newcomer, charter 1 instead."

test "a link with a full stop after it is said to be unreadable" {
  tab = open_tab("/?level=whip&charter=12.")
  expect messages(tab) == [complaint] and tab.is_visible("Newcomer · Charter 1")
  expect tab.address() == "/"
}

test "whatever is wrong with a link, it's reported once and changes nothing" {
  set_time_limit(3m)
  tab = open_tab("/")
  vote(tab, "BEFG")
  tab.type("Votes of Miss Gupta", "19")
  saved = saved_text(tab)
  bad_charters = ["12.", "1000", "0", "-1", "1.5", "12%20", "%zz", "", "99999999999999999999"]
  queries = bad_charters.map(charter => "level=whip&charter={charter}")
    + ["x", "Whip", ""].map(level => "level={level}&charter=5")
    + ["level=whip", "charter=5", "level", "charter=", "level=newcomer&charter=1."]
  for query in queries {
    tab.visit("/?{query}")
    expect messages(tab) == [complaint] and tab.address() == "/"
    expect saved_text(tab) == saved and tab.count(css("dialog")) == 0
    expect tab.is_visible("17 motions left") and tab.value("Votes of Miss Gupta") == "19"
  }

  tab.reload()
  expect messages(tab) == []
}

test "the message names the charter that's shown, whichever that is" {
  tab = open_tab("/?level=old_hand&charter=42")
  tab.visit("/?level=whip")
  expect messages(tab) == [complaint.replace("Newcomer, charter 1", "Old Hand, charter 42")]
}

test "a good link gets no message, and nor does an address with no level or charter" {
  set_time_limit(2m)
  (address, edition, afterward) = each(
    ("/", "Newcomer · Charter 1", "/"),
    ("/?from=paper", "Newcomer · Charter 1", "/?from=paper"),
    ("/?level=whip&charter=12&from=paper", "Chief Whip · Charter 12", "/"),
  )
  tab = open_tab(address)
  expect tab.is_visible(edition) and messages(tab) == [] and tab.address() == afterward
}
