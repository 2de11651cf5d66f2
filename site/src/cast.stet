// The seven councilors, in the order of their seats.
import ./rules/coalition { Coalition, Seat, members }

pub table Councilor | style: Str | surname: Str | skin: Literal | coat: Literal {
  ashby             | "Col."     | "Ashby"      | "#f0b99a"     | "#b23a34"
  bloom             | "Mrs."     | "Bloom"      | "#f6d0b1"     | "#4f8a5b"
  crumb             | "Mayor"    | "Crumb"      | "#eeb48e"     | "#7b2d4a"
  dunn              | "Rev."     | "Dunn"       | "#9a6644"     | "#474b57"
  eze               | "Lady"     | "Eze"        | "#8a5636"     | "#7d55a8"
  finch             | "Capt."    | "Finch"      | "#e8ad86"     | "#2f5d94"
  gupta             | "Miss"     | "Gupta"      | "#c68c5f"     | "#d0902c"
}

pub fn seated_at(seat: Seat) -> Councilor { Councilor.all[seat] }

pub fn full_name(seat: Seat) -> Text { "{seated_at(seat).style} {seated_at(seat).surname}" }

pub fn surnames(group: Coalition) -> Text {
  names = members(group).map(seat => "{seated_at(seat).surname}")
  last = names.last() else return "nobody"
  if names.size == 1 { last } else { "{names[..names.size - 1].join(", ")} and {last}" }
}

expect surnames(0) == "nobody" and surnames(0b10) == "Bloom"
expect surnames(0b1000101) == "Ashby, Crumb and Gupta"
