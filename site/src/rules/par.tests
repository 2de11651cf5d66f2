import ./clerk { Clerk, Minute }

test "the methodical player wastes no motion, and leaves nothing open" {
  known = Charter { brass: [1, 3, 4, 7, 8, 11, 20], threshold: 38 }
  secret: Weights = [8, 1, 20, 3, 11, 7, 4]
  var minutes = List<Minute>()
  for supporters in methodical_motions(known, secret) {
    expect Clerk(known, minutes).ruling(supporters) == :open
    minutes.push(Minute { supporters, passed: passes(secret, 38, supporters) })
  }

  expect not Clerk(known, minutes).rulings().has(:open)
}
