fn read_entry(entry: Text) -> Weight? { Draft { entries: List.filled(seat_count, entry) }.guess(0) }

test read_entry {
  "0"    => 0
  "999"  => 999
  " 7 "  => 7
  "007"  => 7
  "1000" => none
  "-1"   => none
  "1 2"  => none
  "1e2"  => none
  " "    => none
}
