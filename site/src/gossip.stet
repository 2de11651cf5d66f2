// Puts the findings into words.
import ./cast { full_name, initial, seated_at }
import ./rules/clerk { Minute }
import ./rules/coalition { Seat, seats }
import ./rules/findings { Finding, evidence_of_rank }

pub fn headline(finding: Finding) -> Text {
  match finding {
    :essential(seat) => "{full_name(seat)} is essential."
    :irrelevant(seat) => "{full_name(seat)} has never mattered."
    :interchangeable(a, b) => "{full_name(a)} and {full_name(b)} are interchangeable."
  }
}

pub fn explanation(finding: Finding) -> Text {
  match finding {
    :essential(_) => "The other six together can’t pass a thing."
    :irrelevant(_) => "No result has ever turned on this vote, and none ever could."
    :interchangeable(_, _) => "Their weights differ, but swapping them never changes a result."
  }
}

// A few words to hang under a councilor's nameplate.
pub fn label(found: [Finding], seat: Seat) -> Text? {
  if found.has(:essential(seat)) { return "Essential" }
  if found.has(:irrelevant(seat)) { return "Irrelevant" }
  peers = seats.filter(peer => found.has(:interchangeable(min(seat, peer), max(seat, peer))))
  match peers {
    [] => none
    [peer] => "≈ {seated_at(peer).surname}"
    else => "≈ {peers.map(initial).join(", ")}"
  }
}

// Whom this councilor plainly outweighs, with the two motions that show it for each.
pub fn outweighed(minutes: [Minute], heavier: Seat) -> List<Text> {
  seats.filter_map(lighter => {
    evidence = try evidence_of_rank(minutes, heavier, lighter)
    "{seated_at(lighter).surname} (motions {evidence.pass + 1} and {evidence.failure + 1})"
  })
}

test "three councilors of one rank are labeled with initials" {
  found: List<Finding> = [:interchangeable(0, 3), :interchangeable(0, 4), :interchangeable(3, 4)]
  expect label(found, 3) == "≈ A, E"
  expect label(found, 1) is none
}
