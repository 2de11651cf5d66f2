// The seven seats of the council, and the 128 groups that can be made of them.

pub const seat_count = 7
pub const coalition_count = 128

pub type Seat = Int where 0 <= it < seat_count

// A coalition has one bit for each seat, so that counting to 128 visits every one.
pub type Coalition = Int where 0 <= it < coalition_count

pub const seats: List<Seat> = [0, 1, 2, 3, 4, 5, 6]
pub const coalitions: List<Coalition> = List.filled_by(coalition_count, bits => bits)

pub const nobody: Coalition = 0
pub const everybody: Coalition = 127

pub fn includes(group: Coalition, seat: Seat) -> Bool { (group >> seat) & 1 == 1 }

// Nearly every claim goes by `includes`, so this pins it: the 128 are all different groups.
pub proof fn each_coalition_is_its_own_group(one: Coalition, other: Coalition) {
  claim every seat: Seat { includes(everybody, seat) and not includes(nobody, seat) }
  claim one == other or any seat: Seat { includes(one, seat) != includes(other, seat) }
}

// Of two groups, the smaller number is the one that leaves out the last seat on which they differ.
pub proof fn the_earlier_leaves_out_the_last(one: Coalition, other: Coalition) {
  claim (one < other) == any seat: Seat {
    includes(other, seat)
      and not includes(one, seat)
      and every later in seat + 1..seat_count { includes(one, later) == includes(other, later) }
  }

  prove every seat: Seat {
    if includes(other, seat)
        and not includes(one, seat)
        and every later in seat + 1..seat_count { includes(one, later) == includes(other, later) } {
      one < other
    }
  } by {
    cases seat
  }
}

// Adds the seat to the group, or removes it if it's there already.
pub fn toggled(group: Coalition, seat: Seat) -> Coalition {
  claim every other: Seat {
    (includes(result, other) != includes(group, other)) == (other == seat)
  }

  group ^ (1 << seat)
}

pub fn is_within(part: Coalition, whole: Coalition) -> Bool {
  claim result == every seat: Seat { includes(whole, seat) or not includes(part, seat) }

  part & whole == part
}

pub fn members(group: Coalition) -> List<Seat> { seats.filter(seat => includes(group, seat)) }

expect members(nobody) == [] and members(everybody) == seats
expect members(toggled(toggled(nobody, 6), 1)) == [1, 6]
