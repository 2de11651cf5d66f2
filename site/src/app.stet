import widgets/dialog
import widgets/tooltips
import ./views/bench { Bench }
import ./views/desk { Desk }
import ./views/notebook { Notebook }
import ./views/wall { Wall }

view Page() {
  <div class="page light">
    <header><h1>"The Council’s Secret Weights"</h1></header>
    <main>
      <section class="chamber" aria-label="The council chamber">
        <Wall/>
        <Bench/>
        <Desk/>
      </section>
      <Notebook/>
    </main>
    <dialog.ConfirmDialog/>
    <tooltips.Tooltips/>
  </div>
}
