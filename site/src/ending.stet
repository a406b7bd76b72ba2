// What takes the place of the word bar once everyone is over.
import icons { Icon }
import ./game
import ./rules/score { Star }
import ./stage

pub view Ending() {
  <section class="dock ending" aria-label="The result">
    <div class="spelling" role="status">
      <h2>"Everyone is across!"</h2>
      <ul class="stars">
        for star in Star.all {
          is_earned = game.score.earns(star)
          <li
            class.earned={is_earned}
            aria-label="{star.title}: {if is_earned { "earned" } else { "missed" }}"
          >
            <Icon name={icons.star}/>{star.title}
          </li>
        }
      </ul>
    </div>
    <div class="controls">
      <button on.click={game.undo()}><Icon name={icons.undo_2}/>"Undo"</button>
      <button on.click={stage.watch_again()}><Icon name={icons.play}/>"Watch"</button>
    </div>
  </section>
}
