// The page's state, and the two ways to save it. The player's actions are in game/actions.stet.
import storage
import ./mishap
import ./rules/clerk { Clerk }
import ./rules/coalition { Coalition, Seat, includes, nobody, toggled }
import ./rules/draft { Draft }
import ./rules/findings { Finding }
import ./rules/grid { Square }
import ./rules/odds { Odds }
import ./rules/pace { Openings }
import ./rules/puzzle { Level, Number, draw_up }
import ./rules/saved { Move, Outcome, Saved }
import ./rules/sitting { Sitting }
import ./rules/voting { Weight, Weights }

part game/actions

// `odds` are those of the motion before it was put.
pub data News { passed: Bool, odds: Odds, panes_lit: Int, discoveries: List<Finding> }

// The clerk's answer about a councilor. It's free if it's fruitless, or he already keeps the row.
pub data Reply { seat: Seat, was_charged: Bool }

live saved = storage.slot(
  "sitting",
  Saved { sitting: Sitting(draw_up(:newcomer, 1)) },
  on.outside_change: gather(nobody),
)

// A file's tasks start before its importers', so this runs before a link can replace the save.
task report_unreadable_save {
  if @saved.is_unreadable {
    mishap.report("Your earlier sitting couldn’t be read, so this one is new.")
  }
}

var picked: Coalition = nobody

// Whoever has just been won over, and has a word to say about it.
pub var recruit: Seat? = none

// What the last vote taught, which is shown until the player picks other supporters.
pub var news: News? = none

// The odds of the group whose paddles are up, if it's the clerk who raised them.
pub var suggested: Odds? = none

pub var reply: Reply? = none

// This tells a replay of a charter from the sitting before it.
var councils_begun = 0

// The views get this and never the sitting, which holds the secret.
pub live tonight = @saved.value.sitting.proceedings()
pub live which_sitting = (@tonight.level, @tonight.number, @councils_begun)
pub live charter = @tonight.charter
pub live minutes = @tonight.minutes
pub live clerk = Clerk(@charter, @minutes)
pub live rulings = @clerk.rulings()
pub live open_count = @rulings.count(ruling => ruling == :open)
pub live exposed = findings.established(@clerk)
pub live penciled = @saved.value.draft
pub live crosses = @saved.value.crosses
pub live struck = grid.strikes(@clerk, @tonight.favors)
pub live unproven = grid.unproven(@crosses, @tonight.favors, @struck)
pub live standing = @penciled.standing(@charter.threshold, @minutes, @rulings)
pub live is_sworn = @tonight.stage != :debating
pub live has_motions = not @is_sworn and @tonight.motions_left > 0 and @open_count > 0
pub live can_put_motion = @has_motions and @rulings[@supporters] == :open
pub live can_put_bill = @tonight.stage is :sworn(_) and @rulings[@supporters] != :must_fail
live openings = Openings(@charter)
pub live is_pace_out_of_reach = @tonight.is_pace_out_of_reach(@openings)
pub live report = @tonight.report
pub live is_under_way = @saved.value.is_under_way()

// The councilors whose paddles are up. Those who backed the real bill keep theirs up for good.
pub live supporters: Coalition = @report?.backers else @picked

// While a result is being announced, the paddles that are up are those of the motion's supporters.
tested claim @news is none or @minutes.last()?.supporters == @supporters

// Before a vote, odds are given only with a suggestion that has been counted.
tested claim @suggested is none or @tonight.favors.has(:suggestion(@minutes.size))

// Nothing else changes a sitting, apart from `begin`, which replaces it. app.stet has that claim.
fn play(move: Move) -> ignorable Outcome {
  seen = @tonight
  outcome = @saved.change(it => it.apply(move, seen))
  if outcome == :lapsed { gather(nobody) }
  outcome
}

// Like a move, this lapses if another tab has changed the sitting and this one hasn't shown that.
pub fn begin(level: Level, number: Number) -> ignorable Outcome {
  (drawn, seen) = (draw_up(level, number), @tonight)
  outcome = @saved.change(it => it.start_over(drawn, seen))
  if outcome == :made { @councils_begun += 1 }
  gather(nobody)
  outcome
}
