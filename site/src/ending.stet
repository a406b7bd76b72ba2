// What takes the place of the word bar once everyone is over.
import icons { Icon }
import ./game
import ./stage

pub view Ending() {
  <section class="dock ending" aria-label="The result">
    <div class="spelling" role="status">
      <h2>"Everyone is across!"</h2>
      <p class="prompt">"Point at a traveler in the list to pick out their trail."</p>
    </div>
    <div class="controls">
      <button on.click={game.undo()}><Icon name={icons.undo_2}/>"Undo"</button>
      <button on.click={stage.watch_again()}><Icon name={icons.play}/>"Watch"</button>
    </div>
  </section>
}
