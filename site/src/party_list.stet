// The five travelers, with where each one is and the words that they've spent.
import ./game
import ./rules/crossing { Crossing }
import ./rules/party { Traveler }
import ./scene/portraits
import ./stage
import ./tally { Tally }

pub view PartyList() {
  <aside class="party" aria-label="The party">
    <ul>
      for traveler in Traveler.all { <li><Card traveler={traveler}/></li> }
    </ul>
    <Tally/>
  </aside>
}

// A finger also enters and leaves a card as it scrolls the page, so only its tap picks out a trail.
view Card(traveler: Traveler) {
  <button
    class="plain traveler {traveler.name}"
    style.--trail={portraits.color(traveler)}
    aria-pressed={game.traveler == traveler}
    on.click={
      game.choose(traveler)
      stage.pick_out(traveler)
    }
    on.pointerenter={if not event.touch { stage.pick_out(traveler) }}
    on.pointerleave={if not event.touch { stage.pick_out(none) }}
    on.focus={stage.pick_out(traveler)}
    on.blur={stage.pick_out(none)}
  >
    <Portrait traveler={traveler}/>
    <span class="name">{traveler.title}</span>
    <span class="weight"><span class="unit">"weighs "</span>"{traveler.weight}"</span>
    if game.stranded.has(traveler) {
      <span class="whereabouts stranded">"Stranded"</span>
    } else {
      <span class="whereabouts">{whereabouts(game.crossing, traveler)}</span>
    }
    <span class="words">{game.crossing.words_of(traveler).join(" · ")}</span>
  </button>
}

fn whereabouts(crossing: Crossing, traveler: Traveler) -> Text {
  if crossing.is_across(traveler) { return "Across" }
  if crossing.is_waiting(traveler) { "Waiting" } else { "On the ice" }
}

pub view Portrait(traveler: Traveler) {
  <svg class="portrait" viewBox="-48 -108 96 112" aria-hidden="true">
    for i, part in portraits.parts(traveler) key i {
      <path d={part.outline} fill={part.color}/>
      if part.is_paired {
        <path d={part.outline} fill={part.color} transform="scale(-1 1)"/>
      }
    }
  </svg>
}
