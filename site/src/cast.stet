// The seven councilors, in the order of their seats.
import ./rules/coalition { Coalition, Seat, members, nobody }

pub table Councilor | style: Str | surname: Str | skin: Literal | coat: Literal {
  ashby             | "Col."     | "Ashby"      | "#f0b99a"     | "#b23a34"
  bloom             | "Mrs."     | "Bloom"      | "#f6d0b1"     | "#4f8a5b"
  crumb             | "Mayor"    | "Crumb"      | "#eeb48e"     | "#7b2d4a"
  dunn              | "Rev."     | "Dunn"       | "#9a6644"     | "#474b57"
  eze               | "Lady"     | "Eze"        | "#8a5636"     | "#7d55a8"
  finch             | "Capt."    | "Finch"      | "#e8ad86"     | "#2f5d94"
  gupta             | "Miss"     | "Gupta"      | "#c68c5f"     | "#d0902c"
}

pub fn seated_at(seat: Seat) -> Councilor { Councilor.all[seat] }

pub fn full_name(seat: Seat) -> Text { "{seated_at(seat).style} {seated_at(seat).surname}" }

pub fn initial(seat: Seat) -> Text { seated_at(seat).surname.first_bytes(1) }

pub fn surnames(group: Coalition) -> Text {
  if group == nobody { return "nobody" }
  listed(members(group).map(seat => "{seated_at(seat).surname}"))
}

// Joins words as in "a, b and c".
pub fn listed(words: [Text]) -> Text {
  if words.size < 2 { return words.join("") }
  "{words[..words.size - 1].join(", ")} and {words[words.size - 1]}"
}

expect members(0b1000101).map(initial) == ["A", "C", "G"]
expect surnames(0) == "nobody" and surnames(0b10) == "Bloom"
expect surnames(0b1000101) == "Ashby, Crumb and Gupta"
