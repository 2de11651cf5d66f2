// What's debated, and when. None of the wording affects a result.
import random

const motions: List<Text> = [
  "the duck pond be reclassified as a sea",
  "Tuesday be moved to later in the week",
  "the town hall cat be given a parking space",
  "the fog be asked to leave",
  "a committee look into the number of committees",
  "the big hill be lowered on market days",
  "the swans be made to apologize",
  "the statue be turned to face something nicer",
  "soup be recognized as a beverage",
  "the town be twinned with itself",
  "the pothole on Mill Lane be listed as historic",
  "the echo in this chamber be struck from the record",
  "snails keep to the left",
  "the sundial be lit at night",
  "the good biscuits be kept for emergencies",
  "the town crier be cheered up",
  "the river be thanked for its long service",
  "all hedges be shaped like slightly smaller hedges",
  "the ghost in the archives start paying rent",
  "north be reviewed annually",
  "the scarecrow be granted a pension",
  "bagpipes be treated as weather",
  "the suggestion box be given a slot",
  "the bandstand be allowed to sit down",
  "the moon be billed for its use of the reservoir",
  "no marrow exceed the height of the Mayor",
  "the one-way street go the other way on Sundays",
  "the bees be consulted",
  "the shortcut be lengthened to meet demand",
  "puddles be numbered",
]

const bills: List<Text> = [
  "the library stay open",
  "the flood wall be mended before spring",
  "the school be given a new roof",
  "the town hire a night nurse",
  "the common never be sold",
  "the last bus home be restored",
  "the old bridge be made safe",
]

// Each charter has its own order of business, in which no motion comes up twice.
pub fn motion(charter_number: Int, position: Size) -> Text {
  var rng = random.new(charter_number)
  "That {rng.sample(motions, motions.size)[position]}."
}

pub fn real_bill(charter_number: Size) -> Text { "That {bills[charter_number % bills.size]}." }

pub fn guineas(amount: Int) -> Text { amount.with_noun("guinea", "guineas") }

const minutes_per_motion = 10
const midnight = 12 * 60

// The time in minutes since noon, such that the last motion ends at midnight.
pub fn minutes_since_noon(motions_left: Int) -> Int { midnight - motions_left * minutes_per_motion }

pub fn time_text(motions_left: Int) -> Text {
  time = minutes_since_noon(motions_left)
  if time == midnight { "Midnight" } else { "{time / 60}:{(time % 60).zero_pad(2)} pm" }
}

expect [18, 14, 1, 0].map(time_text) == ["9:00 pm", "9:40 pm", "11:50 pm", "Midnight"]
expect Set.of(List.filled_by(18, position => motion(7, position))).size == 18
