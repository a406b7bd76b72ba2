import ./party { Traveler }
import ./puzzle { BridgeName, build }
import ./samples { after, coats, end, first_bridge, first_routes, hot, move, stand }
import ./strait { Strait }

fn words(crossing: Crossing, moves: [Move]) -> Text {
  moves.map(move => crossing.bridge.word(move.path)).join(" ")
}

fn before(crossing: Crossing, word: Str) -> WayBack {
  place = crossing.moves.find_where(move => crossing.bridge.word(move.path) == word)
  :call_back(place else panic("{word} hasn't been walked"))
}

test "a traveler with words left is on the ice where they end, as the last to set out" {
  left = go_back(first_routes, before(first_routes, "ALTAR"))
  expect words(first_routes, words_lost(first_routes, before(first_routes, "ALTAR"))) == "ALTAR"
  expect words(left, left.moves) == "COASTAL FLAT CAT CARAVAN GEAR WEASEL NEST VESSEL FOLD ARM GRIT"
  expect left.walker()?.slab == 18 and left.ice.sum() == 240
}

test "whoever is on the ice stays there, unless the traveler who's called back is on it too" {
  played = replay(first_bridge, first_routes.moves[..8])
  (word, lost, walker, ice) =
    each(("GRIT", "GRIT ALTAR", Traveler.wolf, 285), ("ALTAR", "ALTAR WEASEL", Traveler.bear, 283))

  left = go_back(played, before(played, word))
  expect words(played, words_lost(played, before(played, word))) == lost
  expect left.moves.size == 6 and left.walker()?.traveler == walker and left.ice.sum() == ice
}

test "a sunk slab comes back, and anyone may spend the word again" {
  played = after([move(:bear, stand), move(:wolf, coats)])
  left = go_back(played, :call_back(0))
  expect played.ice[6] == 0 and left.ice[6] == 5 and left == after([move(:wolf, coats)])
  expect left.is_waiting(:bear) and left.refusal(move(:hare, stand)) is none
}

test "taking back loses everyone's words from there on" {
  played = after([move(:fox, hot), move(:fox, end), move(:wolf, coats)])
  expect go_back(played, :take_back(1)) == after([move(:fox, hot)])
  expect words(played, words_lost(played, :take_back(1))) == "END COATS"
}

test "any call back loses just the words that the rule says, and gives back just their ice" {
  whole = build(BridgeName { strait: each(Strait.all), number: each(1, 2) }).solution
  for count in 1..=whole.moves.size {
    played = replay(whole.bridge, whole.moves[..count])
    for place, picked in played.moves {
      is_first = place == 0 or played.moves[place - 1].traveler != picked.traveler
      lost = played.moves[place..].filter(move => {
        move.traveler == picked.traveler
          or (not is_first and move.traveler == played.walker()?.traveler)
      })

      var ice = copy played.ice
      for move in lost {
        for slab in move.path { ice[slab] += move.traveler.weight }
      }

      expect words_lost(played, :call_back(place)) == lost
      expect go_back(played, :call_back(place)).ice == ice
    }
  }
}
