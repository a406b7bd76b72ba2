// The Melting Crossing: lead five travelers over lettered ice by spelling their paths.
import ./dock { Dock }
import ./ending { Ending }
import ./game
import ./keyboard
import ./party_list { PartyList }
import ./stage { Stage }

view Page() {
  <main class="game dark" on.keydown={keyboard.press(event)}>
    <header>
      <h1>"The Melting Crossing"</h1>
      <p class="bridge-name">"{game.name.strait.title}, bridge {game.name.number}"</p>
    </header>
    <Stage/>
    <PartyList/>
    if game.draft is some(draft) { <Dock draft={draft}/> } else { <Ending/> }
  </main>
}
