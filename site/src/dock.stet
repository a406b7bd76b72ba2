// The bar under the bridge, with the word that's being spelled and the buttons that act on it.
import icons { Icon }
import ./call_back { CallBackButton }
import ./game
import ./keyboard
import ./prompts { prompt }
import ./rules/crossing { Move }

// Once the whole word has been given away, Enter should walk it.
fn take_hint() {
  game.hint()
  if game.notice == :hinted_word { keyboard.focus_bridge() }
}

pub view Dock(draft: Move) {
  live said = prompt(game.crossing, draft, game.off_ice, game.notice, game.rewalk, game.stranded)

  <section class="dock" aria-label="Your word">
    <div class="spelling" class.with-rewalk={game.rewalk is not none}>
      // The key gives each traveler a new button, so a double click never walks the next one too.
      if game.rewalk is not none {
        <button
          key={draft.traveler}
          class="walk-again"
          aria-describedby="old-route"
          on.click={game.walk_again()}
        >
          "Walk again"
        </button>
      }
      <p class="word" class.ready={game.is_ready}>
        for place, letter in game.word key place {
          <span class.off-ice={place >= draft.path.size}>"{letter}"</span>
        }
      </p>
      <p class="prompt" class.refused={@said.is_bad_news} role="status">
        if @said.old_route is some(old_route) {
          <span id="old-route">{old_route}</span>
          " "
        }
        {@said.sentence}
        if @said.way_back_label is some(label) {
          " "
          <button class="link" on.click={game.follow_hint_back()}>{label}</button>
        }
      </p>
    </div>
    <div class="controls">
      // Undo comes first, as it does in the ending, so that a second press never lands on Hint.
      <button disabled={not game.can_undo} on.click={game.undo()}>
        <Icon name={icons.undo_2}/>"Undo"
      </button>
      <CallBackButton/>
      <button on.click={take_hint()}><Icon name={icons.lightbulb}/>"Hint"</button>
      <button disabled={game.word.is_empty()} on.click={game.clear()}>
        <Icon name={icons.eraser}/>"Clear"
      </button>
      <button class="primary" disabled={not game.is_ready} on.click={game.walk()}>
        <Icon name={icons.paw_print}/>"Walk"
      </button>
    </div>
  </section>
}
