import widgets/dialog
import widgets/shortcuts
import widgets/toasts
import widgets/tooltips
import ./game
import ./invitation
import ./keys
import ./oath
import ./question
import ./views/bench { Bench }
import ./views/desk { Desk }
import ./views/new_council { NewCouncil }
import ./views/notebook { Notebook }
import ./views/title_bar { TitleBar }
import ./views/wall { Wall }

// Every handler saves by way of a move, which keeps all that the sitting has recorded, or else
// begins a new sitting.
claim never uses Storage.set except [game.play, game.begin]

// Every question is asked in one way, whose yes holds only for the sitting that it was about.
claim never uses dialog.confirm except [question.ask]

// An oath can't be taken back, so the player is always asked first.
claim before game.play(move) { move is not :swear(_) or question.ask returned :yes }

// The player is never told that an oath lapsed when they took it, or declined it.
claim before oath.report_lapse() { question.ask returned :lapsed or game.swear returned :lapsed }

// A sitting is replaced only from the dialog for that, or by a link, which asks if one is under
// way.
claim never uses game.begin except [NewCouncil, invitation.accept]
claim before invitation.accept(_, _) { invitation.may_abandon returned :yes }

// A link opens only the charter that it names, so one that can't be read opens none.
claim before invitation.accept(level, number) {
  invitation.read_link returned :to_charter(level, number)
}

task follow_invitation { await invitation.follow() }

view Page() {
  var listener = shortcuts.Listener()

  <div
    class="page light"
    on.keydown={
      order = @listener.press(event, keys.commands()) else return
      if not event.repeat { keys.obey(order) }
    }
  >
    // Messages come first, so that Tab and a screen reader reach them first.
    <toasts.ToastList/>
    <TitleBar/>
    <main>
      <section class="chamber" aria-label="The council chamber">
        <Wall/>
        <Bench/>
        <Desk/>
      </section>
      <Notebook key={game.which_sitting}/>
    </main>
    <dialog.ConfirmDialog/>
    <tooltips.Tooltips/>
  </div>
}
