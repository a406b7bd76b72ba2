import ./puzzle { BridgeName, build }

const first_puzzle = build(BridgeName { strait: :sound, number: 1 })

fn word(play: Play) -> Text { play.crossing.bridge.word(play.path) }

// Wolf has been told all of WEASEL.
fn hinted() -> Play {
  atlas = Atlas(first_puzzle.bridge())
  var play = Play(Crossing(first_puzzle.bridge()))
  play.choose(:wolf)
  expect play.hint(first_puzzle, atlas) and play.notice == :hinted_start(6) and word(play) == "WE"
  expect play.hint(first_puzzle, atlas) and play.notice == :hinted_word and word(play) == "WEASEL"
  play
}

test "a hinted word's promise is withdrawn once the word or its traveler changes" {
  var play = hinted()
  match each(0..6) {
    0 => play.rub_out()
    1 => play.clear()
    2 => play.choose(:bear)
    3 => _ = play.press(8)
    4 => _ = play.drag_to(22)
    else => _ = play.walk()
  }

  expect play.notice is none
}

test "a hint finishes the word that the player has begun, and replaces any other" {
  var play = Play(Crossing(first_puzzle.bridge()))
  play.choose(:wolf)
  (typed, shown) = each(("WEA", "WEASEL"), ("W", "WE"), ("CAR", "WE"))
  for letter in typed.bytes { play.type_letter(letter) }
  expect play.hint(first_puzzle, Atlas(first_puzzle.bridge())) and word(play) == shown
}

test "a saved plan that's been damaged is passed over" (plan: List<Move>) {
  var play = Play(Crossing(first_puzzle.bridge()), plan: plan)
  play.choose(:wolf)
  expect play.hint(first_puzzle, Atlas(first_puzzle.bridge())) and word(play) == "WE"
}
