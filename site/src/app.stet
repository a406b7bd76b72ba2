// The Melting Crossing: lead five travelers over lettered ice by spelling their paths.
import icons { Icon }
import widgets/dialog
import widgets/toasts
import ./address
import ./bridge_picker { BridgePicker }
import ./call_back { WordPicker }
import ./dock { Dock }
import ./ending { Ending }
import ./game
import ./help { Help }
import ./keyboard
import ./party_list { PartyList }
import ./saves
import ./sound { BrowserSpeaker, Speaker }
import ./stage { Stage }

with Speaker = BrowserSpeaker {}

// No handler erases a game, or calls back to a word that was picked, without a yes from the player.
claim before game.start_over() { dialog.confirm returned true }
claim before game.call_back(_) { dialog.confirm returned true }

// The toast goes when this stops, so it never names a bridge that has been left.
task warn_of_broken_link {
  run while address.is_broken

  warning = "That link names no bridge, so this is {game.name.title()}."
  _ = await toasts.show_with_button(warning, "OK", kind: :warning, duration: 0s)
}

task warn_of_damaged_save {
  run while saves.is_damaged

  warning = "A saved game couldn’t be read."
  _ = await toasts.show_with_button(warning, "OK", kind: :warning, duration: 0s)
}

view Page() {
  var is_picking = false
  var is_helping = false

  <main
    class="game dark"
    class.calling-back={not call_back.at_stake.is_empty()}
    on.keydown={keyboard.press(event)}
    on.mousedown={keyboard.keep_focus(event)}
  >
    <header>
      <hgroup>
        <h1>"The Melting Crossing"</h1>
        <p class="bridge-name">{game.name.title()}</p>
      </hgroup>
      <button class="ghost" on.click={@is_picking = true}>
        <Icon name={icons.map}/><span>"Bridges"</span>
      </button>
      <button class="ghost" on.click={@is_helping = true}>
        <Icon name={icons.circle_question_mark}/><span>"How to play"</span>
      </button>
      <button class="ghost" on.click={sound.toggle()}>
        <Icon name={if sound.is_muted { icons.volume_x } else { icons.volume_2 }}/>
        <span>
          if sound.is_muted { "Sound off" } else { "Sound on" }
        </span>
      </button>
    </header>
    <Stage key={game.name.title()}/>
    <PartyList/>
    if game.draft is some(draft) {
      <Dock draft={draft}/>
    } else {
      <Ending on.next={@is_picking = true}/>
    }
    if @is_picking { <BridgePicker on.close={@is_picking = false}/> }
    if @is_helping { <Help on.close={@is_helping = false}/> }
    if call_back.is_picking { <WordPicker/> }
    <dialog.ConfirmDialog/>
    <toasts.ToastList/>
  </main>
}
