// The keyboard's shortcuts. The councilors' initials run from A to G.
import widgets/shortcuts { Command }
import ./cast { full_name }
import ./game
import ./rules/clerk
import ./rules/coalition { Seat, nobody, seats }

pub type Order = toggle(Seat) | next_open | call_vote | clear

pub fn commands() -> List<Command<Order>> {
  var all = seats.map(seat => Command {
    id: Order.toggle(seat),
    label: full_name(seat),
    keys: "{Char("abcdefg"[seat])}",
  })

  all.push(Command { id: :call_vote, label: "Call the vote", keys: "v" })
  all.push(Command { id: :clear, label: "Lower every paddle", keys: "x" })
  all.push(Command { id: :next_open, label: "Gather the next group that’s in doubt", keys: "n" })
  all
}

// No key puts the real bill, since a slip there can't be made good.
pub fn obey(order: Order) {
  match order {
    :toggle(seat) => game.toggle(seat)
    :next_open => if clerk.next_open(game.rulings, game.supporters) is some(group) {
      game.gather(group)
    }
    :call_vote => game.put_motion()
    :clear => game.gather(nobody)
  }
}
