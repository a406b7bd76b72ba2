import random
import test_tabs { BrowserTab, css }
import ./player { altar, drag, grit, open_game, press_keys, tap }
import ./rules/atlas { Atlas, first_slabs }
import ./rules/crossing { replay }
import ./rules/puzzle { BridgeName, build }
import ./rules/rewalk { rest_of_route }
import ./rules/samples { move }

with test_tabs

fn shows_bad_news(tab: BrowserTab) -> Bool { tab.count(css(".prompt.refused")) == 1 }

test "a refusal is shown as bad news, and help isn't" {
  tab = open_game()
  tab.set_frame_rate(1)
  expect not shows_bad_news(tab)

  // These are a hint's two steps, a choice of paths, a dead end, and a word that's ready.
  for keys in ["?", "? ?", "c", "g c", "g r i t"] {
    press_keys(tab, "escape {keys}")
    expect not shows_bad_news(tab)
  }

  // These are a word that's too short, one that isn't in the list, and a letter off the ice.
  for keys in ["g r enter", "g r i enter", "g z"] {
    press_keys(tab, "escape {keys}")
    expect shows_bad_news(tab)
  }

  tap(tab, [42])
  expect shows_bad_news(tab)
  press_keys(tab, "escape g r i t enter 1")
  expect shows_bad_news(tab)
}

test "a stranded traveler is bad news until a word is begun, and so is a hint's way back" {
  tab = open_game()
  tab.set_frame_rate(1)
  drag(tab, grit)
  drag(tab, altar)
  tab.click(css(".wolf"))
  drag(tab, [2, 8, 13, 18])
  drag(tab, [21, 25, 22])
  drag(tab, [18, 21, 24])
  expect tab.is_visible("Stranded") and shows_bad_news(tab)
  tap(tab, [23])
  expect not shows_bad_news(tab)
  tab.click("Hint")
  expect tab.is_visible("Take back 1 word") and shows_bad_news(tab)
}

// Whoever goes first takes a route, and is called back. The others may then spend or wear it.
test "in random games, the sentence names the words to walk, and the one that stops them and why" {
  var stops = Set<(Bool, Bool)>()
  for number in 1..=200 {
    bridge = build(BridgeName { strait: :sound, number }).solution.bridge
    atlas = Atlas(bridge)
    var rng = random.new(number), crossing = Crossing(bridge)
    route = crossed_at_random(atlas, crossing, :bear, edit rng).moves
    for other in rng.sample([Traveler.hare, :fox, :wolf], rng.between(1, 2)) {
      crossing = crossed_at_random(atlas, crossing, other, edit rng)
    }

    rewalk = rest_of_route(crossing, :bear, route) else continue
    next = route.get(rewalk.words.size) else continue
    reached = replay(bridge, crossing.moves + rewalk.words)
    is_spent = reached.moves.any(it => bridge.word(it.path) == bridge.word(next.path))
    is_thin = next.path.any(slab => reached.ice[slab] < 5)
    expect is_spent or is_thin
    _ = stops.add((is_spent, is_thin))

    reason = if is_spent { "which has been spent" } else { "whose ice is too thin" }
    (named, why) = name_rewalk(crossing, rewalk).cut_text(". ")
    expect why == "It stops before {bridge.word(next.path)}, {reason}."
    expect named.replace(" and ", ", ")
      == "Bear’s old route: " + rewalk.words.map(it => bridge.word(it.path)).join(", ")
  }

  // These games have spent words, thin ice, and both at once.
  expect stops.size == 3
}

// Each word is one of the two that get furthest, so travelers often want the same ones.
fn crossed_at_random(
  atlas: Atlas,
  start: Crossing,
  traveler: Traveler,
  edit rng: random.Rng,
) -> Crossing {
  var crossing = start
  while crossing.may_move(traveler) {
    open_words = atlas.open_words(crossing, traveler)
    choices = first_slabs(crossing, traveler).flat_map(slab => open_words[slab])
    word = rng.choice(choices.sorted_by(it => it.end()).last_items(2)) else break
    crossing.walk(move(traveler, word.path)) catch _ { panic("an open word was refused") }
  }

  crossing
}
