// The player's notebook, beside the chamber.
import widgets/tabs
import ../game
import ./findings_page { FindingsPage }
import ./grid_page { GridPage }
import ./minute_book { MinuteBook }
import ./worksheet { Worksheet }

table Leaf | title: Str {
  minutes  | "Minutes"
  findings | "Findings"
  grid     | "Grid"
}

var leaf = Leaf.minutes

pub fn turn_to_grid() {
  @leaf = :grid
  await next_draw()
  Window.focus("grid")
}

pub view Notebook() {
  live possible = game.clerk.possible.size

  // Each sitting has a new notebook.
  task open_at_minutes { @leaf = :minutes }

  <section class="notebook paper" aria-label="Your notebook">
    <Worksheet/>
    <div class="index">
      <tabs.Tabs
        id="notebook"
        aria-label="Evidence"
        items={Leaf.all}
        selected={@leaf}
        on.select={@leaf = value}
      >
        view label(choice) { {choice.title} }
      </tabs.Tabs>
      <p class="remaining">
        <b>{@possible.with_commas()}</b>
        if @possible == 1 { " arrangement fits" } else { " arrangements fit" }
      </p>
    </div>
    <tabs.Panel id="notebook">
      match @leaf {
        :minutes => <MinuteBook/>
        :findings => <FindingsPage/>
        :grid => <GridPage/>
      }
    </tabs.Panel>
  </section>
}
