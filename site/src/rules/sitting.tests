import ./coalition { coalitions }
import ./councils { sample }
import ./helpers { failed, group, passed }

test "an open motion takes time, and a settled one takes none" {
  var sitting = Sitting(sample)
  for initials in ["DFG", "DFG", "ADFG", "AB", "DEG"] { sitting.put_motion(group(initials)) }
  expect sitting.minutes == [passed("DFG"), failed("DEG")]
  expect sitting.motions_left() == 12
}

test "nothing is put after midnight, though motions are still open" {
  minutes = List.filled(13, failed("DEG"))
  var sitting = Sitting { puzzle: sample, minutes, stage: :debating }
  for supporters in coalitions.reversed()[..20] { sitting.put_motion(supporters) }
  expect sitting.minutes.size == 14
  expect Clerk(sample.charter, sitting.minutes).ruling(group("ACDEFG")) == :open
}

test "any weights that decide alike are correct, even with ties and zeros" {
  var sitting = Sitting(sample)
  sitting.swear([0, 3, 3, 6, 6, 9, 23])
  expect sitting.misjudged() == []
}

test "an oath ends the debate, and can't be taken back" {
  var sitting = Sitting(sample)
  sitting.swear([0, 3, 4, 7, 8, 10, 20])
  sitting.swear(sample.held)
  sitting.put_motion(group("DFG"))
  expect sitting.misjudged().size == 4 and sitting.minutes == []
}

test "the bill comes after the oath, is put once, and gives out the secret" {
  var sitting = Sitting(sample)
  sitting.put_bill(group("BDEG"))
  sitting.swear(sample.held)
  expect sitting.report() is none
  sitting.put_bill(group("DFG"))
  sitting.put_bill(group("BDEG"))
  expect sitting.report()?.fate == :overpaid(4)
}

test "the prices are given out at the oath, and not before" {
  var sitting = Sitting(sample)
  expect sitting.proceedings().prices is none
  sitting.swear([0, 3, 4, 7, 8, 10, 20])
  expect sitting.proceedings().prices == sample.prices and sitting.proceedings().mistakes == 4
}

test "a saved sitting whose minutes were falsified isn't read" {
  var sitting = Sitting(sample)
  sitting.put_motion(group("DFG"))
  saved = json.encode(sitting)
  expect json.try_decode<Sitting>(saved) == sitting
  expect json.try_decode<Sitting>(saved.replace("true", "false")) is none
}

test "a suggestion is counted once for each motion, and takes no time" {
  var sitting = Sitting(sample)
  for motions_before in [0, 0, 1] { sitting.ask(:suggestion(motions_before)) }
  expect sitting.favors == [:suggestion(0)] and sitting.motions_left() == 14
  sitting.put_motion(group("DFG"))
  sitting.ask(:suggestion(1))
  expect sitting.favors == [:suggestion(0), :suggestion(1)]
}

test "there's no suggestion at midnight, with everything settled, or after the oath" {
  settling = par.par_motions(sample.charter, sample.held)
  (motions, stage) = each(
    (List.filled(14, group("DEG")), Stage.debating),
    (settling, Stage.debating),
    (List<Coalition>(), Stage.sworn(sample.held)),
  )
  minutes =
    motions.map(supporters => Minute { supporters, passed: passes(sample.held, 38, supporters) })
  var sitting = Sitting { puzzle: sample, minutes, stage }
  sitting.ask(:suggestion(minutes.size))
  expect sitting.favors == []
}

test "an inquiry is counted once, if it strikes something before the oath" {
  var sitting = Sitting(sample)
  sitting.ask(:inquiry(6))
  expect sitting.favors == []
  sitting.put_motion(group("DFG"))
  for _ in 0..2 { sitting.ask(:inquiry(6)) }
  sitting.swear(sample.held)
  sitting.ask(:inquiry(5))
  expect sitting.favors == [:inquiry(6)]
}
