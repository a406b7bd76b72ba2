// The bar under the bridge, with the word that's being spelled and the buttons that act on it.
import icons { Icon }
import ./call_back { CallBackButton }
import ./game
import ./keyboard
import ./prompts { explain_off_ice, name_rewalk, prompt, way_back_label }
import ./rules/crossing { Move }

// Once the whole word has been given away, Enter should walk it.
fn take_hint() {
  game.hint()
  if game.notice == :hinted_word { keyboard.focus_bridge() }
}

pub view Dock(draft: Move) {
  live is_bad_news = match game.notice {
    some(:hinted_start(_) | :hinted_word | :has_other_paths) => false
    some(_) => true
    none if not game.off_ice.is_empty() => true
    none => draft.path.is_empty() and not game.stranded.is_empty()
  }

  <section class="dock" aria-label="Your word">
    <div class="spelling" class.with-rewalk={game.rewalk is not none}>
      // The key gives each traveler a new button, so a double click never walks the next one too.
      if game.rewalk is not none {
        <button
          key={draft.traveler}
          class="walk-again"
          aria-describedby="old-route"
          on.click={game.walk_again()}
        >
          "Walk again"
        </button>
      }
      <p class="word" class.ready={game.is_ready}>
        for place, letter in game.word key place {
          <span class.off-ice={place >= draft.path.size}>"{letter}"</span>
        }
      </p>
      <p class="prompt" class.refused={@is_bad_news} role="status">
        if game.rewalk is some(rewalk) {
          <span id="old-route">{name_rewalk(game.crossing, rewalk)}</span>
          " "
        }
        if game.off_ice.first() is some(letter) {
          {explain_off_ice(game.crossing, draft, letter)}
        } else {
          {prompt(game.crossing, draft, game.notice, game.stranded)}
        }
        if game.notice is some(:hinted_way_back(way)) {
          " "
          <button class="link" on.click={game.follow_hint_back()}>
            {way_back_label(game.crossing, way)}
          </button>
        }
      </p>
    </div>
    <div class="controls">
      // Undo comes first, as it does in the ending, so that a second press never lands on Hint.
      <button disabled={not game.can_undo} on.click={game.undo()}>
        <Icon name={icons.undo_2}/>"Undo"
      </button>
      <CallBackButton/>
      <button on.click={take_hint()}><Icon name={icons.lightbulb}/>"Hint"</button>
      <button disabled={game.word.is_empty()} on.click={game.clear()}>
        <Icon name={icons.eraser}/>"Clear"
      </button>
      <button class="primary" disabled={not game.is_ready} on.click={game.walk()}>
        <Icon name={icons.paw_print}/>"Walk"
      </button>
    </div>
  </section>
}
