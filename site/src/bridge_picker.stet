// The dialog in which another bridge is chosen.
import widgets/dialog
import ./address
import ./game
import ./rules/puzzle { BridgeName, BridgeNumber, last_bridge_number }
import ./rules/strait { Strait }
import ./saves

pub view BridgePicker(on.close) {
  var today = address.todays_number()

  fn pick(strait: Strait, number: BridgeNumber) {
    address.move(from: game.name, to: BridgeName { strait, number })
    on.close()
  }

  action ask_to_start_over() {
    skip if running

    lost = match game.crossing.moves.size {
      0 => "The words that were called back"
      words => words.with_noun("word", "words")
    }

    is_agreed = await dialog.confirm(
      "Start this bridge over?",
      detail: "{lost} will be lost.",
      accept: "Start over",
      is_destructive: true,
    )

    if not is_agreed { return }
    game.start_over()
    await on.close()
  }

  // Another tab may change the game, and then the question's count would be wrong.
  task withdraw_question {
    restart on game.crossing

    ask_to_start_over.stop()
  }

  <dialog.Dialog class="picker" aria-label="Choose a bridge" on.close={on.close()}>
    <h2>"Choose a bridge"</h2>
    <ul>
      for strait in Strait.all {
        <li>
          <Outline strait={strait}/>
          <div><strong>{strait.title}</strong><small>{strait.summary}</small></div>
          <div class="controls">
            <button aria-label="Today’s {strait.title}" on.click={pick(strait, @today)}>
              "Today’s"
              if saves.find(BridgeName { strait, number: @today })?.is_finished() == true { " ✓" }
            </button>
            <button
              aria-label="Random {strait.title}"
              on.click={pick(strait, 1 + Random.below(last_bridge_number))}
            >
              "Random"
            </button>
          </div>
        </li>
      }
    </ul>
    <footer class="controls">
      <button disabled={not game.can_undo} on.click={ask_to_start_over()}>
        "Start this bridge over"
      </button>
      <button on.click={on.close()}>"Close"</button>
    </footer>
  </dialog.Dialog>
}

// A strait's shape, with a dot for each slab.
view Outline(strait: Strait) {
  live widths = strait.widths()

  <svg viewBox="-66 -44 132 88" aria-hidden="true">
    for column, width in @widths key column {
      for place in 0..width {
        <circle
          cx={10 * column - 5 * (@widths.size - 1)}
          cy={12 * place - 6 * (width - 1)}
          r="4.6"
        />
      }
    }
  </svg>
}
