// How the clerk explains that a motion is already settled.
import ./rules/charter { Charter }
import ./rules/clerk { Minute }
import ./rules/coalition { Coalition, is_within, members }

// The plainest reason why this group must have this result, which the clerk has already ruled.
pub fn reason(known: Charter, minutes: [Minute], group: Coalition, would_pass: Bool) -> Text {
  precedent(minutes, group)
    else arithmetic(known, members(group).size)
    else "It {if would_pass { "passes" } else { "fails" }} with every arrangement of the weights that fits the minutes."
}

fn precedent(minutes: [Minute], group: Coalition) -> Text? {
  if minutes.find_where(minute => minute.supporters == group) is some(at) {
    return "This very group backed motion {at + 1}."
  }

  at = try minutes.find_where(minute => implies_result(minute, group))
  if minutes[at].passed {
    "Motion {at + 1} passed with only some of these supporters."
  } else {
    "Motion {at + 1} failed with all of this support, and more."
  }
}

fn implies_result(minute: Minute, group: Coalition) -> Bool {
  if minute.passed {
    is_within(minute.supporters, group)
  } else {
    is_within(group, minute.supporters)
  }
}

fn arithmetic(known: Charter, heads: Size) -> Text? {
  ascending = known.brass.sorted()
  least = ascending[..heads].sum(weight => weight)
  most = ascending[ascending.size - heads..].sum(weight => weight)
  if most < known.threshold {
    return "At best, {heads.with_noun("councilor", "councilors")} could muster {most} votes. Persuade some more."
  }

  if least < known.threshold { return none }
  "At worst, {heads} councilors would muster {least} votes."
}
