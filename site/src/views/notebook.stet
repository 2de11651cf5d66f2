// The player's notebook, beside the chamber.
import ./minute_book { MinuteBook }

pub view Notebook() {
  <section class="notebook paper" aria-label="Your notebook">
    <MinuteBook/>
  </section>
}
