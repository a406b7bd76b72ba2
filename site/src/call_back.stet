// Calling a traveler back: the list that a word is picked from, and the question that follows.
import icons { Icon }
import widgets/dialog
import widgets/list_keys
import ./game
import ./keyboard
import ./party_list { Portrait }
import ./prompts { call_back_warning }
import ./rules/crossing { Move }
import ./rules/party { Traveler }
import ./rules/way_back { words_lost }
import ./scene/portraits

pub var is_picking = false

// The words that will go if the question is answered yes. There are none unless it's showing.
pub var at_stake: List<Move> = []

pub fn start() { @is_picking = not game.crossing.moves.is_empty() }

action ask(place: Int) {
  skip if running

  @is_picking = false
  @at_stake = words_lost(game.crossing, :call_back(place))

  // On a phone the page may have been scrolled, and the marked trails have to be seen.
  Window.scroll_into_view("bridge")
  title = game.crossing.moves[place].traveler.title
  is_agreed = await dialog.confirm(
    "Call {title} back?",
    detail: call_back_warning(game.crossing, @at_stake),
    accept: "Call {title} back",
    is_destructive: true,
  )

  @at_stake = []
  if not is_agreed { return }
  game.call_back(place)
  keyboard.focus_bridge()
}

// Another tab may change the game, and then the question would name the wrong words.
task withdraw_question {
  restart on game.crossing

  ask.stop()
  @at_stake = []
  @is_picking = false
}

pub view CallBackButton() {
  <button disabled={game.crossing.moves.is_empty()} on.click={start()}>
    <Icon name={icons.megaphone}/>"Call back"
  </button>
}

pub view WordPicker() {
  live moves = game.crossing.moves
  live set_out = Traveler.all
    .filter(it => not game.crossing.is_waiting(it))
    .sorted_by(it => @moves.find_where(move => move.traveler == it) else 0)

  fn step_from(place: Size, event: KeyEvent) {
    move =
      list_keys.move_for(event.key, :row) else list_keys.move_for(event.key, :column) else return
    next = list_keys.item_after(move, place, @moves.size, :wrap, _ => true) else return
    event.prevent_default()
    Window.focus("walked-{next}")
  }

  <dialog.Dialog class="walked" aria-label="Call a traveler back" on.close={@is_picking = false}>
    <h2>"Call a traveler back"</h2>
    <p>"Pick a word, to go back to just before it. You’ll be asked first."</p>
    <ul>
      for traveler in @set_out {
        <li style.--trail={portraits.color(traveler)}>
          <Portrait traveler={traveler}/>
          <strong>{traveler.title}</strong>
          <div>
            for place, move in @moves key place {
              if move.traveler != traveler { continue }
              word = game.crossing.bridge.word(move.path)
              <button
                id="walked-{place}"
                aria-label="{traveler.title}’s {word}"
                on.click={ask(place)}
                on.keydown={step_from(place, event)}
              >
                {word}
              </button>
            }
          </div>
        </li>
      }
    </ul>
    <footer class="controls">
      <button class="end" on.click={@is_picking = false}>"Cancel"</button>
    </footer>
  </dialog.Dialog>
}
