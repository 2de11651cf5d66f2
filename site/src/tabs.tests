// Two tabs that share a sitting, and act at once. The oath's own races are in oath.tests.
import test_tabs { css, open_tab }
import ./meddling { Meddling, interrupt, meddle, overtake }
import ./playing {
  backers, cross, crosses, favors, pick, saved_text, speech, strikes, swear, vote, write_weights,
  written_weights,
}
import ./rules/councils { first_secret }

with test_tabs

test "a sitting outlasts a reload, and two tabs share one clock" {
  tab = open_tab("/")
  other = open_tab("/")
  vote(tab, "BEFG")
  vote(other, "BCDG")
  expect tab.texts(css(".business h2, .stamp")) == ["Motion 3"]
  tab.reload()
  expect tab.is_visible("16 motions left") and other.is_visible("16 motions left")
}

test "of two votes that are called at once, the second lapses and can be called again" {
  (slow, quick) = (open_tab("/"), open_tab("/", browser: "quick"))
  pick(slow, "BCDG")
  vote(quick, "BEFG")
  overtake(slow, quick)
  slow.click("Call the vote")
  expect saved_text(slow) == saved_text(quick) and backers(slow) == ""
  vote(slow, "BCDG")
  expect slow.texts(css(".result")) == ["Failed", "Passed"] and slow.is_visible("16 motions left")
}

test "a vote that's overtaken by an oath is neither recorded nor announced" {
  (slow, quick) = (open_tab("/"), open_tab("/", browser: "quick"))
  pick(slow, "BEFG")
  swear(quick, first_secret)
  overtake(slow, quick)
  slow.click("Call the vote")
  expect saved_text(slow) == saved_text(quick)
  expect speech(slow).starts_with("Your weights are correct.")
}

test "a vote that another tab has just settled isn't stamped with that tab's motion" {
  (slow, quick) = (open_tab("/"), open_tab("/", browser: "quick"))
  pick(slow, "ABCD")
  vote(quick, "BEFG")
  overtake(slow, quick)
  slow.click("Call the vote")
  expect saved_text(slow) == saved_text(quick)
  expect slow.texts(css(".business h2, .stamp")) == ["Motion 2"]
}

test "a vote that was meant for one charter isn't taken under another" {
  (slow, quick) = (open_tab("/"), open_tab("/?level=newcomer&charter=2", browser: "quick"))
  pick(slow, "ABEFG")
  overtake(slow, quick)
  slow.click("Call the vote")
  expect saved_text(slow) == saved_text(quick) and slow.is_visible("Newcomer · Charter 2")
}

test "a motion that passes as another tab pencils in a weight is announced as passed" {
  (slow, quick) = (open_tab("/"), open_tab("/", browser: "quick"))
  pick(slow, "BEFG")
  write_weights(quick, [5])
  overtake(slow, quick)
  slow.click("Call the vote")
  expect speech(slow).starts_with("The motion has passed.")
  expect backers(slow) == "BEFG" and slow.value("Votes of Col. Ashby") == "5"
}

test "whatever another tab has just saved, a vote is announced truly or lapses in silence" {
  set_time_limit(3m)
  (slow, quick) = (open_tab("/"), open_tab("/", browser: "quick"))
  (initials, truth) = each(("BEFG", "Passed"), ("BCDG", "Failed"))
  how = each(Meddling.all)
  pick(slow, initials)
  meddle(quick, how)
  overtake(slow, quick)
  slow.click("Call the vote")
  if how.changes_sitting {
    expect saved_text(slow) == saved_text(quick) and not speech(slow).contains("The motion has")
  } else {
    expect speech(slow).starts_with("The motion has {truth.lower_ascii()}.")
    expect slow.texts(css(".stamp, .result")) == [truth, truth] and backers(slow) == initials
  }
}

test "two tabs that each ask for a motion both show one favor" {
  (one, other) = (open_tab("/"), open_tab("/"))
  for tab in [one, other] { tab.click("Suggest a motion") }
  expect favors(one) == 1 and favors(other) == 1 and backers(other) == "ABCDE"
}

test "whatever another tab has just saved, a suggestion is given and counted, or is neither" {
  set_time_limit(3m)
  tab = open_tab("/")
  how = each(Meddling.all)
  interrupt(tab, how, false)
  before = saved_text(tab)
  tab.click("Suggest a motion")
  if how.changes_sitting {
    expect saved_text(tab) == before and not speech(tab).contains("I suggest")
  } else {
    expect favors(tab) == 1 and backers(tab) == "ABCDE" and speech(tab).contains("I suggest")
  }
}

test "of two inquiries that are made at once, the first is kept and the second lapses" {
  set_time_limit(2m)
  (slow, quick) = (open_tab("/"), open_tab("/", browser: "quick"))
  for tab in [slow, quick] {
    vote(tab, "ABCDEF")
    tab.click("Grid")
  }

  quick.click("Look into Col. Ashby")
  overtake(slow, quick)
  slow.click("Look into Mrs. Bloom")
  expect saved_text(slow) == saved_text(quick) and strikes(slow) == "A19"
  expect not slow.has_text(css("#grid-remark"), "Bloom")
  slow.click("Look into Mrs. Bloom")
  expect strikes(slow) == "A19 B19" and favors(slow) == 2
}

test "a weight that another tab has just handed out is moved, and not duplicated" {
  (slow, quick) = (open_tab("/"), open_tab("/", browser: "quick"))
  slow.click("Weight of 19")
  write_weights(quick, [19])
  overtake(slow, quick)
  slow.click("Weigh Miss Gupta")
  expect written_weights(slow) == ["", "", "", "", "", "", "19"]
}

test "a cross lapses if the sitting has changed, and two tabs' crosses don't cancel out" {
  set_time_limit(3m)
  tab = open_tab("/")
  tab.click("Grid")
  how = each(Meddling.all)
  interrupt(tab, how, false)
  before = saved_text(tab)
  cross(tab, "Dunn", 7)
  if how.changes_sitting { expect saved_text(tab) == before } else { expect crosses(tab) == "D7" }
}

test "no yes is taken for a sitting that has changed since the question" {
  set_time_limit(5m)
  tab = open_tab("/")
  write_weights(tab, first_secret)
  yes = each("I so swear", "Open it")
  if yes == "Open it" {
    tab.visit("/?level=newcomer&charter=3")
  } else {
    tab.click("Swear to these")
  }

  change = each(Meddling.all.filter(how => how.changes_sitting))
  interrupt(tab, change, each(true, false))
  before = saved_text(tab)
  tab.click(yes)

  // A link needs no yes to replace a sitting that's over.
  if yes == "Open it" and change == :puts_bill {
    expect tab.is_visible("Newcomer · Charter 3")
  } else {
    expect saved_text(tab) == before
  }
}

test "of two bills that are put at once, the first stands" {
  (slow, quick) = (open_tab("/"), open_tab("/", browser: "quick"))
  for tab in [slow, quick] { swear(tab, first_secret) }
  pick(slow, "ABDG")
  pick(quick, "BCDG")
  quick.click("Put the bill")
  overtake(slow, quick)
  slow.click("Put the bill")
  expect saved_text(slow) == saved_text(quick) and speech(slow).starts_with("The bill has failed.")
}

test "a bill that was meant for one charter isn't put under another" {
  (slow, quick) = (open_tab("/"), open_tab("/?level=old_hand&charter=1", browser: "quick"))
  for tab in [slow, quick] { swear(tab, first_secret) }
  pick(slow, "ABDG")
  overtake(slow, quick)
  slow.click("Put the bill")
  expect saved_text(slow) == saved_text(quick) and slow.is_visible("Old Hand · Charter 1")
}

test "a new council doesn't replace a sitting that it gave no warning of" {
  (slow, quick) = (open_tab("/"), open_tab("/", browser: "quick"))
  slow.click("New council")
  vote(quick, "BEFG")
  overtake(slow, quick)
  slow.click("Begin")
  expect saved_text(slow) == saved_text(quick)
  expect slow.is_visible("This abandons the sitting that you’ve begun.")
  slow.click("Begin")
  expect slow.is_visible("18 motions left")
}

test "a new council leaves alone any change to the sitting that its tab hasn't shown" {
  set_time_limit(3m)
  tab = open_tab("/")
  tab.click("New council")
  interrupt(tab, each(Meddling.all.filter(how => how.changes_sitting)), false)
  before = saved_text(tab)
  tab.click("Begin")
  expect saved_text(tab) == before and tab.is_visible("Begin")
}
