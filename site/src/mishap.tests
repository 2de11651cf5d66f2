import test_tabs { BrowserTab, css, open_blank_tab, open_tab, wait }
import ./playing { messages, saved_text, store_save, vote, written_weights }

with test_tabs

const lost_sitting = "Your earlier sitting couldn’t be read, so this one is new."

// Neither the save nor the link can be read.
fn arrive_on_a_phone() -> BrowserTab {
  tab = open_blank_tab()
  tab.resize(320, 480)
  store_save(tab, `{broken`)
  tab.visit("/?level=x&charter=5")
  tab
}

test "both messages are in view on a small phone, are announced, and don't fade" {
  tab = arrive_on_a_phone()
  wait(10m)
  expect tab.count(css("[aria-live] .toast")) == 2
  for box in tab.bounding_boxes(css(".toast")) {
    expect 0.0 <= box.x <= 320.0 - box.width and 0.0 <= box.y <= 480.0 - box.height
  }
}

test "each message is dismissed by mouse or keyboard" {
  tab = arrive_on_a_phone()
  has_mouse = each(true, false)
  for left in [1, 0] {
    if has_mouse {
      tab.click(css(".toast:first-child button"))
    } else {
      if not tab.is_focused(css(".toast:first-child button")) { tab.press("tab") }
      tab.press("enter")
    }

    expect messages(tab).size == left
  }
}

test "an unreadable save is reported, until a new sitting has been saved" {
  tab = open_blank_tab()
  store_save(tab, `{broken`)
  tab.visit("/")
  expect messages(tab) == [lost_sitting] and tab.is_visible("Newcomer · Charter 1")
  tab.type("Votes of Col. Ashby", "3")
  expect messages(tab) == [lost_sitting]
  tab.reload()
  expect messages(tab) == [] and tab.value("Votes of Col. Ashby") == "3"
}

test "a save is reported whatever is wrong with it, and a sound one isn't" {
  set_time_limit(2m)
  tab = open_tab("/")
  vote(tab, "BEFG")
  sound = saved_text(tab)
  saves: List<Text> = [
    sound,
    "",
    "null",
    `{}`,
    sound[..sound.size - 1],
    sound.replace("true", "false"),
    sound.replace("newcomer", "king"),
    sound.replace(`["",`, "["),
  ]
  for save in saves {
    store_save(tab, save, is_heard: false)
    tab.reload()
    expect messages(tab).join("") == if save == sound { "" } else { lost_sitting }
  }
}

test "an unreadable save is reported however the player arrives" {
  set_time_limit(2m)
  (query, edition, message_count) = each(
    ("level=whip&charter=12", "Chief Whip · Charter 12", 1),
    ("level=newcomer&charter=1", "Newcomer · Charter 1", 1),
    ("level=x&charter=5", "Newcomer · Charter 1", 2),
  )
  tab = open_blank_tab()
  store_save(tab, `{broken`)
  tab.visit("/?{query}")
  expect messages(tab).has(lost_sitting) and messages(tab).size == message_count
  expect tab.has_text(css("body"), "That link couldn’t be read") == (message_count == 2)
  expect tab.is_visible(edition)
}

test "a page that's open when its save is spoiled loses nothing, and so says nothing" {
  tab = open_tab("/")
  vote(tab, "BEFG")
  tab.type("Votes of Miss Gupta", "19")
  store_save(tab, `{broken`, is_heard: each(true, false))
  tab.type("Votes of Col. Ashby", "3")
  expect messages(tab) == []
  tab.reload()
  expect messages(tab) == [] and tab.is_visible("17 motions left")
  expect written_weights(tab) == ["3", "", "", "", "", "", "19"]
}

test "a save that can't be read gives a fresh sitting" {
  tab = open_tab("/")
  vote(tab, "BEFG")
  saved = saved_text(tab)
  store_save(tab, each("nonsense", saved.replace("true", "false")))
  tab.reload()
  expect tab.is_visible("18 motions left")
}
