import widgets/dialog
import widgets/shortcuts
import widgets/tooltips
import ./game
import ./invitation
import ./keys
import ./views/bench { Bench }
import ./views/desk { Desk }
import ./views/notebook { Notebook }
import ./views/title_bar { TitleBar }
import ./views/wall { Wall }

task follow_invitation { await invitation.follow() }

view Page() {
  var listener = shortcuts.Listener()

  <div
    class="page light"
    on.keydown={if @listener.press(event, keys.commands()) is some(order) { keys.obey(order) }}
  >
    <TitleBar/>
    <main>
      <section class="chamber" aria-label="The council chamber">
        <Wall/>
        <Bench/>
        <Desk/>
      </section>
      <Notebook key={(game.tonight.level, game.tonight.number)}/>
    </main>
    <dialog.ConfirmDialog/>
    <tooltips.Tooltips/>
  </div>
}
