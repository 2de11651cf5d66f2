fn read_entry(entry: Text) -> Weight? { Draft { entries: List.filled(seat_count, entry) }.guess(0) }

test read_entry {
  "0"                         => 0
  "999"                       => 999
  " 7 "                       => 7
  "007"                       => 7
  "1000"                      => none
  "-1"                        => none
  "1 2"                       => none
  "1e2"                       => none
  " "                         => none
  "\u{a0}7\u{3000}"           => 7
  "0000000000000000000000019" => 19
  "18446744073709551635"      => none
}

type Space = plain | no_break | wide

fn spelled(spaces: [Space]) -> Text {
  spaces.map(space => [" ", "\u{a0}", "\u{3000}"][Int(space)]).join("")
}

test "a number is read as itself or not at all, however it's padded" (
  before: List<Space>,
  zeros: u8,
  number: u16,
  after: List<Space>,
) {
  padded = "{spelled(before)}{"0".repeat(Int(zeros))}{number}{spelled(after)}"
  expect read_entry(padded) == Weight.of(Int(number)) and read_entry("{padded} 5") is none
}
