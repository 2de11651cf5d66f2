import ./councils { clerks_motions, first_charter, first_secret, sample }
import ./helpers { group, minutes_of }

test "by himself, the clerk wastes no motion and leaves nothing open" {
  known = sample.charter
  secret: Weights = [8, 1, 20, 3, 11, 7, 4]
  var minutes = List<Minute>()
  for supporters in par_motions(known, secret) {
    expect Clerk(known, minutes).ruling(supporters) == :open
    minutes.push(Minute { supporters, passed: passes(secret, 38, supporters) })
  }

  expect not Clerk(known, minutes).rulings().has(:open)
}

test "the clerk's suggestions are the motions that par counts" {
  var motions = List<Coalition>()
  while Clerk(first_charter, minutes_of(motions)).suggestion() is some(next) {
    motions.push(next.group)
  }

  expect motions == clerks_motions.map(initials => group(initials))
  expect motions == par_motions(first_charter, first_secret)
}
