import ./coalition { coalitions }
import ./councils { first_charter }
import ./helpers { group, minutes_of, passed }
import ./par { par_motions }
import ./voting { passes }

fn largest_par(charter: Charter, minutes: [Minute]) -> Int {
  openings = Openings(charter)
  var spent = 0
  while openings.par_could_cover(spent + 1, minutes) { spent += 1 }

  spent
}

fn largest_after(motions: Str) -> Int {
  largest_par(first_charter, minutes_of(motions.words().list().map(group)))
}

// These come from a separate program, which found the par of all 5,040 arrangements of Newcomer 1.
// The true one's is 11.
test largest_after {
  ""                  => 13
  "DEFG ABDG"         => 13
  "BEFG BCDG"         => 12
  "ABCDE ABCDF ABCEG" => 12
  "ABCDE ABCDF ABCEG ABDEF CEFG CDFG ABCDG DEFG" => 11
  "DEFG ABDG BCEFG"   => 11
}

test "the largest par is what playing out each arrangement that fits would give" {
  set_time_limit(2m)
  minutes = minutes_of([group("DEFG"), group("ABDG"), group(each("BCDG", "ABCEFG"))])
  pars = Clerk(first_charter, minutes).possible.map(held => par_motions(first_charter, held).size)
  expect largest_par(first_charter, minutes) == pars.max()
}

test "an evening can end within the opening motions" {
  dictatorship = Charter { brass: [1, 2, 3, 4, 5, 6, 99], threshold: 99 }
  expect largest_par(dictatorship, []) == 3

  // The clerk would try Ashby, Bloom and Crumb together, then Ashby, and then Bloom.
  expect largest_par(dictatorship, [passed("A")]) == 2
  expect largest_par(dictatorship, [passed("C")]) == 3
  expect largest_par(Charter { brass: [1, 2, 3, 4, 5, 6, 7], threshold: 28 }, []) == 0
}

test "with everything settled, the largest par is the real one" {
  set_time_limit(2m)
  secret = first_charter.arrangements()[each(0, 777, 2500, 4321, 5039)]
  minutes =
    coalitions.map(supporters => Minute { supporters, passed: passes(secret, 42, supporters) })
  expect largest_par(first_charter, minutes) == par_motions(first_charter, secret).size
}
