import ./views/bench { Bench }

view Page() {
  <div class="page light">
    <header><h1>"The Council’s Secret Weights"</h1></header>
    <main>
      <section class="chamber" aria-label="The council chamber">
        <Bench/>
      </section>
    </main>
  </div>
}
