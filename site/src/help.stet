// The rules, as a player needs them.
import widgets/dialog
import widgets/shortcuts
import ./keyboard
import ./party_list { Portrait }
import ./rules/dictionary { longest_word, shortest_word }
import ./rules/party { Traveler }

pub view Help(on.close) {
  <dialog.Dialog class="help" aria-label="How to play" on.close={on.close()}>
    <h2 tabindex="-1" autofocus>"How to play"</h2>
    <ul class="lineup">
      for traveler in Traveler.all {
        <li><Portrait traveler={traveler}/>"{traveler.title} {traveler.weight}"</li>
      }
    </ul>
    <ol>
      <li>
        <b>"Choose who goes. "</b>
        "They cross one at a time, in any order."
      </li>
      <li>
        <b>"Spell their path. "</b>
        "Drag through neighboring slabs, tap them, or type. A word has {shortest_word} to "
        "{longest_word} letters, and can’t use a slab twice."
      </li>
      <li>
        <b>"Chain the words. "</b>
        "The first starts by the shore, and each of the rest starts next to where the last one "
        "ended. End one by the far shore to land. Each word works once for the whole party."
      </li>
      <li>
        <b>"Mind the ice. "</b>
        "A slab’s number is its thickness. Each step takes away the traveler’s weight, and a slab "
        "won’t hold anyone who weighs more than it has left. Press one that’s too thin, to see "
        "which words wore it."
      </li>
      <li>
        <b>"Change your mind. "</b>
        "Press Call back and pick any word, to bring its traveler back to just before it. That word "
        "and their later ones go, and the ice returns. The others keep their routes, unless that "
        "would leave two on the ice. Undo reverses the last word or call back."
      </li>
      <li>
        <b>"Walk again. "</b>
        "Once you’ve moved on from a call back or a hint’s way back, whoever lost words by it is "
        "offered the rest of their old route on their turn, so long as they haven’t left it. One "
        "press walks the named words on their old slabs, and costs no hint or star. It stops before "
        "a word that’s been spent, or whose ice is now too thin."
      </li>
    </ol>
    <p>
      "Every bridge can be crossed by all five with everyday words, and par is how many of those "
      "it was built from."
    </p>
    <details>
      <summary>"Keys"</summary>
      <p>"Letters spell, and 1 to 5 choose a traveler by weight."</p>
      <shortcuts.Sheet commands={keyboard.commands}/>
    </details>
    <footer class="controls">
      <button class="primary end" on.click={on.close()}>"Back to the ice"</button>
    </footer>
  </dialog.Dialog>
}
