import random
import ./advice { Offer }
import ./samples { first_bridge, first_puzzle, first_routes }

fn word(play: Play) -> Text { play.crossing.bridge.word(play.path) }

// Wolf has been told all of WEASEL.
fn hinted() -> Play {
  atlas = Atlas(first_bridge)
  var play = Play(Crossing(first_bridge))
  play.choose(:wolf)
  expect play.hint(first_puzzle, atlas) and play.notice == :hinted_start(6) and word(play) == "WE"
  expect play.hint(first_puzzle, atlas) and play.notice == :hinted_word and word(play) == "WEASEL"
  play
}

test "a hinted word's promise is withdrawn once the word or its traveler changes" {
  var play = hinted()
  match each(0..6) {
    0 => play.rub_out()
    1 => play.clear()
    2 => play.choose(:bear)
    3 => _ = play.press(8)
    4 => _ = play.drag_to(22, :tap)
    else => _ = play.walk()
  }

  expect play.notice is none
}

test "a hint finishes the word that the player has begun, and replaces any other" {
  var play = Play(Crossing(first_bridge))
  play.choose(:wolf)
  (typed, shown) = each(("WEA", "WEASEL"), ("W", "WE"), ("CAR", "WE"))
  for letter in typed.chars { play.type_letter(letter) }
  expect play.hint(first_puzzle, Atlas(first_bridge)) and word(play) == shown
}

test "whatever drops the letters that are off the ice then acts as if they hadn't been typed" {
  var plain = Play(Crossing(first_bridge))
  if each(false, true) {
    for letter in "GRIT".chars { plain.type_letter(letter) }
    expect plain.walk()
  }

  for letter in each("", "CO", "GRIT", "ALTAR").chars { plain.type_letter(letter) }
  var strayed = copy plain
  for letter in "ZA".chars { strayed.type_letter(letter) }
  while not plain.off_ice.is_empty() { plain.rub_out() }

  way = each(0..7)
  drop_by(edit plain, way)
  drop_by(edit strayed, way)
  expect strayed.off_ice.is_empty() and strayed.draft() == plain.draft()
  expect strayed.crossing == plain.crossing and strayed.hints == plain.hints
}

fn drop_by(edit play: Play, way: Int) {
  match way {
    0 => _ = play.press(0)
    1 => _ = play.press(42)
    2 => play.choose(:fox)
    3 => play.choose(:bear)
    4 => play.clear()
    5 => _ = play.undo()
    else => _ = play.hint(first_puzzle, Atlas(first_bridge))
  }
}

test "a saved plan that's been damaged is passed over" (plan: List<Move>) {
  var play = Play(Crossing(first_bridge), hints: SavedHints { memory: HintMemory { plan } })
  play.choose(:wolf)
  expect play.hint(first_puzzle, Atlas(first_bridge)) and word(play) == "WE"
}

test "a saved way back that's been damaged is passed over" (way: WayBack, plan: List<Move>) {
  played = replay(first_bridge, first_routes.moves[..2])
  offer = Offer { moves: played.moves, way }
  memory = HintMemory { plan: each<List<Move>>(plan, first_routes.moves), offers: [offer] }
  var play = Play(played, hints: SavedHints { memory })
  expect play.hint(first_puzzle, Atlas(first_bridge)) and word(play) == "CA"
}

// The typist means to follow the built-in routes, and makes slips and corrections on the way.
test "a typed word is walked just when the letters that are left spell an allowed one" (seed: Int) {
  var play = Play(Crossing(first_bridge)), rng = random.new(seed), typed = ""
  for move in first_routes.moves {
    meant = first_bridge.word(move.path)
    play.choose(move.traveler)
    while typed != meant {
      if rng.chance(0.15) {
        for _ in 0..rng.between(1, 6) {
          slip = u8(rng.between('A', 'Z'))
          play.type_letter(Char(slip))
          if typed.size < 10 { typed.push(slip) }
        }
      } else if meant.starts_with(typed) {
        play.type_letter(Char(meant[typed.size]))
        typed.push(meant[typed.size])
      } else {
        play.rub_out()
        typed.truncate(typed.size - 1)
      }

      if rng.chance(0.2) { play.try_other_path() }
      expect play.word() == typed.chars.list()

      var entered = copy play
      is_allowed = paths_spelling(play.crossing, move.traveler, typed)
        .any(path => { play.crossing.refusal(Move { ..move, path }) is none })

      expect entered.walk() == is_allowed
      expect entered.crossing.words_of(move.traveler)
        == play.crossing.words_of(move.traveler) + (if is_allowed { [typed] } else { [] })
    }

    while play.path != move.path { play.try_other_path() }
    expect play.walk()
    typed = ""
  }
}

test "a traveler who's called back to the shore is chosen, unless someone is on the ice" {
  (count, turn) = each((7, Traveler.fox), (8, Traveler.wolf), (12, Traveler.fox))
  var play = Play(replay(first_bridge, first_routes.moves[..count]))
  play.choose(:hare)
  for letter in "VEZ".chars { play.type_letter(letter) }
  play.go_back(:call_back(3))
  expect play.crossing.is_waiting(:fox) and play.draft()?.traveler == turn and play.word() == []
}
