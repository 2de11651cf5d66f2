import ./helpers { first_charter, first_secret, minutes_of }

test "by himself, the clerk wastes no motion and leaves nothing open" {
  known = Charter { brass: [1, 3, 4, 7, 8, 11, 20], threshold: 38 }
  secret: Weights = [8, 1, 20, 3, 11, 7, 4]
  var minutes = List<Minute>()
  for supporters in par_motions(known, secret) {
    expect Clerk(known, minutes).ruling(supporters) == :open
    minutes.push(Minute { supporters, passed: passes(secret, 38, supporters) })
  }

  expect not Clerk(known, minutes).rulings().has(:open)
}

test "the clerk's suggestions are the motions that par counts" {
  var motions = List<Coalition>()
  while Clerk(first_charter, minutes_of(motions)).suggestion() is some(next) {
    motions.push(next.group)
  }

  wanted = "ABCDE ABCDF ABCEG ABDEF CEFG CDFG ABCDG DEFG ABDG ADEG BDEG".words().list()
  expect motions == wanted.map(helpers.group)
  expect motions == par_motions(first_charter, first_secret)
}
