// What the morning paper makes of the sitting.
import fields
import ./agenda { guineas }
import ./cast { surnames }
import ./gossip
import ./rules/bill { Fate, cost }
import ./rules/coalition { Seat, seats }
import ./rules/findings
import ./rules/power
import ./rules/sitting { Report }
import ./rules/voting { passes, tally }

pub table headline(are_weights_correct: Bool, fate: Fate) -> Str {
  true  | :bargain     => "Charter Cracked, Bill Passed for a Song"
  true  | :overpaid(_) => "Charter Cracked, Treasurer in Tears"
  true  | :defeated    => "Genius Counts Every Vote, Loses Anyway"
  false | :bargain     => "Bill Passed Cheaply, Nobody Sure How"
  false | :overpaid(_) => "Money Succeeds Where Arithmetic Fails"
  false | :defeated    => "Council Sits All Evening, Achieves Nothing"
}

pub fn on_the_weights(report: Report) -> Text {
  if report.misjudged.first() is some(group) {
    would_pass = passes(report.puzzle.held, report.puzzle.charter.threshold, group)
    truth = if would_pass { "pass" } else { "fail" }
    "Wrong about {report.misjudged.size} of the 128 coalitions. A motion backed by {surnames(group)} would in fact {truth}."
  } else if report.proposal == report.puzzle.held {
    "Right about all 128 coalitions, with the charter’s very numbers."
  } else {
    "Right about all 128 coalitions. Your numbers differ from the charter’s, but no vote could tell."
  }
}

pub fn on_the_bill(report: Report) -> Text {
  puzzle = report.puzzle
  paid = guineas(cost(puzzle.prices, report.backers))
  lesson =
    "{surnames(report.cheapest)} would have passed it for {cost(puzzle.prices, report.cheapest)}."
  shortfall = puzzle.charter.threshold - tally(puzzle.held, report.backers)
  match report.fate {
    :bargain => "Passed by {surnames(report.backers)} for {paid}, the lowest price possible."
    :overpaid(_) => "Passed for {paid}. {lesson}"
    :defeated => "Failed by {shortfall.with_noun("vote", "votes")}, for {paid}. {lesson}"
  }
}

pub data Profile { seat: Seat, votes: Int, guess: Int, casting_votes: Int, label: Text }
pub Profile is fields.Fields

// The councilors, heaviest first.
pub fn profiles(report: Report) -> List<Profile> {
  (held, threshold) = (report.puzzle.held, report.puzzle.charter.threshold)
  truths = findings.conjectures().filter(finding => finding.is_true_of(held, threshold))
  seats.sorted_by(seat => -held[seat]).map(seat => Profile {
    seat,
    votes: held[seat],
    guess: report.proposal[seat],
    casting_votes: power.casting_votes(held, threshold, seat),
    label: gossip.label(truths, seat) else "",
  })
}
