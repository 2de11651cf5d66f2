// The title, and the buttons that aren't part of play.
import ../game
import ./help { Help }
import ./new_council { NewCouncil }

pub view TitleBar() {
  var is_helping = false
  var is_convening = false

  <header>
    <h1>"The Council’s Secret Weights"</h1>
    <p class="edition">"{game.tonight.level.title} · Charter {game.tonight.number}"</p>
    <div class="tools">
      <button on.click={@is_helping = true}>"How to play"</button>
      <button on.click={@is_convening = true}>"New council"</button>
    </div>
  </header>
  if @is_helping { <Help on.close={@is_helping = false}/> }
  if @is_convening { <NewCouncil on.close={@is_convening = false}/> }
}
