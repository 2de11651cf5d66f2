import test_tabs { BrowserTab, css, open_blank_tab, wait }
import ./playing { messages }

with test_tabs

const lost_sitting = "Your earlier sitting couldn’t be read, so this one is new."

fn arrive_on_a_phone() -> BrowserTab {
  tab = open_blank_tab()
  tab.resize(320, 480)
  tab.visit("/?level=x&charter=5")
  tab
}

test "a message is in view on a small phone, is announced, and doesn't fade" {
  tab = arrive_on_a_phone()
  wait(10m)
  expect tab.count(css("[aria-live] .toast")) == 1
  for box in tab.bounding_boxes(css(".toast")) {
    expect 0.0 <= box.x <= 320.0 - box.width and 0.0 <= box.y <= 480.0 - box.height
  }
}

test "a message is dismissed by mouse or keyboard" {
  tab = arrive_on_a_phone()
  expect messages(tab).size == 1
  if each(true, false) {
    tab.click("Dismiss")
  } else {
    for stroke in ["tab", "enter"] { tab.press(stroke) }
  }

  expect messages(tab) == []
}

test "an unreadable save is reported, until a new sitting has been saved" {
  tab = open_blank_tab()
  tab.store(:local, "sitting", `{broken`)
  tab.visit("/")
  expect messages(tab) == [lost_sitting] and tab.is_visible("Newcomer · Charter 1")
  tab.type("Votes of Col. Ashby", "3")
  expect messages(tab) == [lost_sitting]
  tab.reload()
  expect messages(tab) == [] and tab.value("Votes of Col. Ashby") == "3"
}
