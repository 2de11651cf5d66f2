import widgets/dialog
import widgets/tooltips
import ./game
import ./invitation
import ./views/bench { Bench }
import ./views/desk { Desk }
import ./views/notebook { Notebook }
import ./views/title_bar { TitleBar }
import ./views/wall { Wall }

task follow_invitation { await invitation.follow() }

view Page() {
  <div class="page light">
    <TitleBar/>
    <main>
      <section class="chamber" aria-label="The council chamber">
        <Wall/>
        <Bench/>
        <Desk/>
      </section>
      <Notebook key={(game.tonight.level(), game.tonight.number())}/>
    </main>
    <dialog.ConfirmDialog/>
    <tooltips.Tooltips/>
  </div>
}
