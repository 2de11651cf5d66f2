// What earlier versions of the page saved still loads.
import test_tabs { css, open_blank_tab }
import ./playing { crosses, favors, store_save, strikes, written_weights }

with test_tabs

// A save of the first charter after one motion, as the first version of the page wrote it.
fn first_version(stage: Str) -> Text {
  [
    `{"sitting":{"puzzle":{"level":"newcomer","number":1,`,
    `"charter":{"brass":[1,3,6,7,10,11,19],"threshold":42},`,
    `"held":[3,10,1,11,6,7,19],"prices":[3,6,3,7,5,7,14],"par":11},`,
    `"minutes":[{"supporters":63,"passed":false}],"stage":`,
    stage,
    `},"draft":{"entries":["3","10","1","11","6","7","19"]}}`,
  ].join("")
}

test "a sitting that the first version saved still loads, at every stage" {
  (stage, next_step, clock) = each(
    (`"debating"`, "Call the vote", "17 motions left"),
    (`{"sworn":[3,10,1,11,6,7,19]}`, "Put the bill", "The motions are over"),
    (`{"adjourned":[[3,10,1,11,6,7,19],75]}`, "Read the Gazette", "The motions are over"),
  )
  tab = open_blank_tab()
  store_save(tab, first_version(stage))
  tab.visit("/")
  expect tab.is_visible(next_step) and tab.texts(css(".clock figcaption *")) == ["9:10 pm", clock]
  expect written_weights(tab) == ["3", "10", "1", "11", "6", "7", "19"]
}

test "a finished sitting from before there were favors keeps its stars, and gains a review" {
  tab = open_blank_tab()
  store_save(tab, first_version(`{"adjourned":[[3,10,1,11,6,7,19],75]}`))
  tab.visit("/")
  tab.click("Grid")
  expect favors(tab) == 0 and crosses(tab) == "" and strikes(tab) == ""
  tab.click("Read the Gazette")
  expect tab.count(css(".won")) == 3 and tab.texts(css(".review h4")) == ["Motion 1 failed"]
  expect tab.texts(css(".review b")) == ["4,320 of 5,040", "2,400 of 5,040"]
}
