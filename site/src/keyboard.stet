// Playing with the keys. Letters spell, and everything else is a command.
import browser
import unicode
import widgets/shortcuts { Command }
import ./call_back
import ./game
import ./rules/party { Traveler }

pub type Action =
  | walk
  | walk_again
  | rub_out
  | clear
  | other_path
  | choose(Traveler)
  | hint
  | call_back
  | undo

pub const commands: List<Command<Action>> = [
  Command { id: Action.walk, label: "Walk the word", keys: "enter" },
  Command { id: Action.other_path, label: "Spell it by another path", keys: "right" },
  Command { id: Action.rub_out, label: "Rub out a letter", keys: "backspace" },
  Command { id: Action.clear, label: "Clear the word", keys: "escape" },
  Command { id: Action.hint, label: "Take a hint", keys: "?" },
  Command { id: Action.call_back, label: "Call a traveler back", keys: "-" },
  Command { id: Action.walk_again, label: "Walk an old route again", keys: "=" },
  Command { id: Action.undo, label: "Undo the last word or call back", keys: "mod+z" },
]

// Each traveler's key is their weight.
const choices: List<Command<Action>> = Traveler.all.map(traveler => Command {
  id: Action.choose(traveler),
  label: "Choose {traveler.title}",
  keys: "{traveler.weight}",
})

var listener = shortcuts.Listener()

pub fn press(event: KeyEvent) {
  if event.key == "Enter" and document.active_element?.tag_name == "BUTTON" { return }
  if @listener.press(event, commands + choices) is some(command) {
    // A key that's held down would walk the next traveler's route before it could be read.
    if command == :walk_again and event.repeat { return }
    run(command)
  } else if letter_of(event) is some(letter) {
    event.prevent_default()
    game.type_letter(letter)
  } else {
    return
  }

  focus_bridge()
}

// While a button has the focus, Enter presses it and doesn't walk the word.
pub fn focus_bridge() { Window.focus("bridge") }

// During play a button only gets the focus by being tabbed to, so Enter still walks after a click.
pub fn keep_focus(event: PointerEvent) {
  pressed = document.element_from_point(event.client_x, event.client_y) else return
  if game.draft is not none and pressed.closest("button") is not none { event.prevent_default() }
}

// A letter such as É is on no bridge, but it's still part of what was typed.
fn letter_of(event: KeyEvent) -> Char? {
  if event.ctrl or event.meta or event.alt { return none }
  [key] = event.key.chars.list() else return none
  if unicode.is_letter(key) { unicode.upper_char(key) } else { none }
}

fn run(command: Action) {
  match command {
    :walk => game.walk()
    :walk_again => game.walk_again()
    :rub_out => game.rub_out()
    :clear => game.clear()
    :other_path => game.try_other_path()
    :choose(traveler) => game.choose(traveler)
    :hint => game.hint()
    :call_back => call_back.start()
    :undo => game.undo()
  }
}
