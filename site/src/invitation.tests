// Links to a charter: reading one, opening it, and the one that the paper offers.
import test_tabs { BrowserTab, css, open_tab }
import ./playing {
  finish, go_and_come_back, messages, pick, saved_text, store_save, swear, vote, write_weights,
  written_weights,
}
import ./rules/councils { all_nines, first_secret }

with test_tabs

const complaint = "That link couldn’t be read, so the page opened at Newcomer, charter 1 instead."

// What the paper's button puts on the clipboard, without the site's own address.
fn copy_link(tab: BrowserTab) -> Text {
  tab.click("Copy a link to this charter")
  expect tab.is_visible("Copied")
  link = tab.copied() else panic("nothing was copied")
  expect link.starts_with("http")
  link[link.find_last('/') else 0..]
}

test "a link with a full stop after it is said to be unreadable" {
  tab = open_tab("/?level=whip&charter=12.")
  expect messages(tab) == [complaint] and tab.is_visible("Newcomer · Charter 1")
  expect tab.address() == "/"
}

test "whatever is wrong with a link, it's reported once and changes nothing" {
  set_time_limit(3m)
  tab = open_tab("/")
  vote(tab, "BEFG")
  tab.type("Votes of Miss Gupta", "19")
  saved = saved_text(tab)
  bad_charters = ["12.", "1000", "0", "-1", "1.5", "12%20", "%zz", "", "99999999999999999999"]
  queries = bad_charters.map(charter => "level=whip&charter={charter}")
    + ["x", "Whip", ""].map(level => "level={level}&charter=5")
    + ["level=whip", "charter=5", "level", "charter=", "level=newcomer&charter=1."]
  for query in queries {
    tab.visit("/?{query}")
    expect messages(tab) == [complaint] and tab.address() == "/"
    expect saved_text(tab) == saved and tab.count(css("dialog")) == 0
    expect tab.is_visible("17 motions left") and tab.value("Votes of Miss Gupta") == "19"
  }

  tab.reload()
  expect messages(tab) == []
}

test "the message names the charter that's shown, whichever that is" {
  tab = open_tab("/?level=old_hand&charter=42")
  tab.visit("/?level=whip")
  expect messages(tab) == [complaint.replace("Newcomer, charter 1", "Old Hand, charter 42")]
}

test "a good link gets no message, and nor does an address with no level or charter" {
  set_time_limit(2m)
  (address, edition, afterward) = each(
    ("/", "Newcomer · Charter 1", "/"),
    ("/?from=paper", "Newcomer · Charter 1", "/?from=paper"),
    ("/?level=whip&charter=12&from=paper", "Chief Whip · Charter 12", "/"),
  )
  tab = open_tab(address)
  expect tab.is_visible(edition) and messages(tab) == [] and tab.address() == afterward
}

test "a broken link, or one to the current charter, leaves the sitting alone" {
  vote(open_tab("/"), "BEFG")
  tab = open_tab(
    each("/?level=whip&charter=0", "/?level=king&charter=5", "/?level=newcomer&charter=1")
  )
  expect tab.is_visible("17 motions left") and tab.count(css("dialog")) == 0
}

test "a link opens even if the save can't be read, or nothing can be saved" {
  tab = open_tab("/")
  if each(true, false) { store_save(tab, "nonsense") }
  tab.set_storage_full(each(true, false))
  tab.visit("/?level=old_hand&charter=42")
  expect tab.is_visible("Old Hand · Charter 42")
}

test "a link asks before it replaces a sitting, and asks only once" {
  tab = open_tab("/")
  vote(tab, "BEFG")
  (answer, edition) =
    each(("Open it", "Old Hand · Charter 42"), ("Keep my sitting", "Newcomer · Charter 1"))
  other = open_tab("/?level=old_hand&charter=42")
  other.click(answer)
  other.reload()
  expect other.is_visible(edition) and other.count(css("dialog")) == 0
}

test "a link asks before it discards weights that are only penciled in" {
  write_weights(open_tab("/"), [3, 10])
  tab = open_tab("/?level=old_hand&charter=42")
  expect tab.is_visible("Open the charter in this link?")
  tab.click("Keep my sitting")
  expect written_weights(tab) == ["3", "10", "", "", "", "", ""]
  tab.click("New council")
  expect tab.is_visible("This abandons the sitting that you’ve begun.")
}

test "a link asks again if the sitting has moved on, and can then be opened" {
  set_time_limit(2m)
  tab = open_tab("/")
  vote(tab, "BEFG")
  invited = open_tab("/?level=old_hand&charter=42")
  vote(tab, "BCDG")
  invited.click("Open it")
  expect tab.is_visible("16 motions left")
  invited.click("Open it")
  expect tab.is_visible("Old Hand · Charter 42") and invited.address() == "/"
}

test "a link that was opened twice doesn't wipe the motions that have been put under it" {
  set_time_limit(2m)
  vote(open_tab("/"), "BEFG")
  link = "/?level=newcomer&charter=2"
  (forgotten, played) = (open_tab(link), open_tab(link))
  played.click("Open it")
  vote(played, "ABEFG")
  forgotten.click("Open it")
  expect played.is_visible("Newcomer · Charter 2") and played.is_visible("17 motions left")
}

// The page draws puzzles up in JavaScript, and has to get what puzzle.tests gets in native code.
test "a link gives the same secret and prices in the browser, at every level" {
  set_time_limit(2m)
  (level, held, prices) = each(
    ("newcomer", [11, 5, 1, 16, 14, 3, 19], [8, 6, 3, 11, 11, 3, 10]),
    ("old_hand", [11, 2, 10, 15, 1, 14, 20], [10, 2, 6, 12, 1, 12, 12]),
    ("whip", [1, 16, 10, 5, 9, 18, 12], [2, 12, 9, 7, 6, 12, 7]),
  )
  tab = open_tab("/?level={level}&charter=999")
  swear(tab, held)
  expect tab.texts(css(".price")) == prices.map(price => price.with_noun("guinea", "guineas"))
  pick(tab, "ABCDEFG")
  for target in ["Put the bill", "Read the Gazette"] { tab.click(target) }
  expect tab.is_visible("Right about all 128 coalitions, with the charter’s very numbers.")
}

test "the paper offers a link to the same charter, and another game" {
  tab = open_tab("/?level=old_hand&charter=42")
  swear(tab, all_nines)
  pick(tab, "ABCDEFG")
  for target in ["Put the bill", "Read the Gazette", "Copy a link to this charter"] {
    tab.click(target)
  }

  link = tab.copied() else panic("nothing was copied")
  expect link.starts_with("http") and link.ends_with("/?level=old_hand&charter=42")
  tab.click("Play again")
  tab.click("Begin")
  expect tab.count(css("dialog")) == 0 and tab.is_visible("Call the vote")
}

test "after Back, the paper copies a link to the charter that it shows" {
  set_time_limit(2m)
  tab = open_tab("/")
  finish(tab, first_secret, "ABDG")
  expect copy_link(tab) == "/?level=newcomer&charter=1"
  go_and_come_back(tab, "/?level=old_hand&charter=7", away => {
    finish(away, [16, 11, 17, 20, 9, 10, 12], "ABCDEFG")
  })

  expect tab.is_visible("Old Hand · Charter 7") and not tab.is_visible("Copied")
  expect copy_link(tab) == "/?level=old_hand&charter=7"
}

test "whichever charter the paper turns to, a friend who's sent its link opens that one" {
  set_time_limit(3m)
  tab = open_tab("/")
  finish(tab, all_nines, "ABCDEFG")
  if each(false, true) { _ = copy_link(tab) }

  // The two charters may share a level or a number.
  query = each("level=newcomer&charter=2", "level=old_hand&charter=1")
  go_and_come_back(tab, "/?{query}", away => finish(away, all_nines, "ABCDEFG"))
  expect not tab.is_visible("Copied")
  friend = open_tab(copy_link(tab), browser: "friend")
  expect friend.texts(css(".edition, .charter")) == tab.texts(css(".edition, .charter"))
}
