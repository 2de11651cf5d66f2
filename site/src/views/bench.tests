import test_tabs { BrowserTab, css, open_tab }
import ../playing { pick, swear, vote, vote_each }
import ../rules/councils { all_nines, first_secret, settling_motions }

with test_tabs

// Each price and label has to stay 2 px inside its councilor's place, and so 4 px from the next
// one's. The widths include both sides of each change of layout.
fn expect_notes_in_place(tab: BrowserTab) {
  for width in [320, 340, 375, 480, 671, 672, 1055, 1056, 1280, 1920] {
    tab.resize(width, 800)
    places = tab.bounding_boxes(css(".member .panel"))
    notes = tab.bounding_boxes(css(".note > *"))
    for at, note in notes {
      expect places.any(place => {
        place.x + 2.0 <= note.x <= place.x + place.width - 2.0 - note.width
          and place.y <= note.y <= place.y + place.height - note.height
      })

      expect not notes[..at].any(earlier => earlier.overlaps(note))
    }

    // A word that had to be broken would add a line.
    expect notes.all(note => note.height < 30.0)
    if tab.count(css(".reputation")) > 0 {
      expect tab.bounding_boxes(css(".reputation")).all(label => label.height < 16.0)
    }

    expect not tab.overflows_horizontally(css("html, .bench, .note > *"))
  }
}

fn labels(tab: BrowserTab) -> List<Text> {
  seats.map(seat => tab.texts(css("#note-{seat} .reputation")).join(""))
}

test "a councilor is won over by a click, and let go by another" {
  tab = open_tab("/")
  for name in ["Mrs. Bloom", "Lady Eze", "Miss Gupta", "Lady Eze"] { tab.click(name) }
  expect tab.texts(css("[aria-pressed=true] .nameplate")) == ["Mrs. Bloom", "Miss Gupta"]
}

test "only the councilor who has just been won over speaks" {
  tab = open_tab("/")
  pick(tab, "AC")
  expect tab.count(css(".quip")) == 1 and tab.count(css("[aria-label='Mayor Crumb'] .quip")) == 1
  tab.click("Mayor Crumb")
  expect tab.count(css(".quip")) == 0
}

test "Gupta's price is clear of Finch's on a small phone" {
  tab = open_tab("/")
  tab.resize(320, 640)
  swear(tab, first_secret)
  prices = tab.bounding_boxes(css(".price"))
  expect not prices[5].overlaps(prices[6]) and not tab.overflows_horizontally(css(".bench"))
}

test "at any width, each price and label is whole and apart from the others" {
  set_time_limit(2m)
  tab = open_tab("/")

  // These motions bring out every kind of label.
  vote_each(tab, settling_motions)
  if each(true, false) { swear(tab, first_secret) }
  expect_notes_in_place(tab)
}

test "on the bill, Gupta is still essential, and a group's votes are told from those needed" {
  set_time_limit(2m)
  tab = open_tab("/")
  vote(tab, "ABCDEF")
  gupta = css("[aria-label='Miss Gupta'] .note > *")
  expect tab.texts(css(".stamp")) == ["Failed"] and tab.texts(gupta) == ["Essential"]
  swear(tab, first_secret)
  expect tab.texts(gupta) == ["14 guineas", "Essential"]
  pick(tab, "ABDG")
  expect tab.texts(css(".reckoning"))
    == ["30 guineas in all", "43 votes by your weights, with 42 needed"]
  expect_notes_in_place(tab)
}

test "everyone keeps their label through the oath and the bill, and gains none" {
  set_time_limit(2m)
  tab = open_tab("/")
  evenings: List<(List<Text>, Int)> = [([], 0), (["ABCDEF"], 1), (settling_motions, 6)]
  (motions, label_count) = each(evenings)
  vote_each(tab, motions)
  learned = labels(tab)
  expect learned.count(label => label != "") == label_count
  swear(tab, all_nines)
  expect labels(tab) == learned and tab.count(css(".price")) == 7
  pick(tab, "ABDG")
  tab.click("Put the bill")
  expect labels(tab) == learned and tab.count(css(".price")) == 7
}
