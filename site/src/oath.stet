// The oath, from the question to its end.
//
// The player reads the question and says yes. The oath is then taken, unless the sitting or the
// weights have changed meanwhile, as they can in another tab or after Back. In that case it lapses:
// nothing is sworn, and a message says so. The message goes when it's dismissed, the question is
// asked again, an oath is taken in any tab, or another sitting begins.
import widgets/toasts
import ./game
import ./question
import ./rules/draft { Standing }

pub fn offer() {
  // A message that's still up is about the last time that the question was asked.
  report_lapse.stop()

  proposal = game.penciled.complete() else return
  answer = await question.ask(
    "Swear to these weights?",
    detail: "{caution(game.standing)} You can swear only once, and there are no more motions afterward.",
    accept: "I so swear",
    decline: "Not yet",
  )

  // The question notices a change to the sitting that this tab has shown. The move notices one that
  // it hasn't shown yet, and any change to the weights.
  outcome = match answer {
    :no => return
    :lapsed => :lapsed
    :yes => game.swear(proposal)
  }

  // The question has to close before the focus can move. And `drop_lapse` has to see the change
  // that the oath lapsed for, or it would drop the new message.
  await next_draw()
  match outcome {
    :made => Window.focus("desk")
    :lapsed => report_lapse()
  }
}

table caution(standing: Standing) -> Str {
  :certain   => "The evidence leaves no doubt about them."
  :plausible => "They fit so far, but may be wrong about a coalition that’s still unknown."
  else       => "The evidence is against them."
}

// The message is up for as long as this runs, since a toast with a button goes when its action is
// stopped.
action report_lapse() {
  restart if running

  message = "No oath was taken here, because the sitting or the weights had changed."
  _ = await toasts.show_with_button(message, "OK", kind: :warning, duration: 0s)
}

// The message is out of date after an oath in any tab, and in another sitting.
task drop_lapse {
  restart on game.is_sworn, game.which_sitting

  report_lapse.stop()
}
