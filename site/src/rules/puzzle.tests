import ./dictionary
import ./samples { fingerprint }

test "the built-in routes get all five over, by everyday words" {
  puzzle = build(BridgeName { strait: each(Strait.all), number: each(1..=20) })
  var crossing = Crossing(puzzle.bridge())
  for move in puzzle.solution.moves {
    expect dictionary.is_everyday(puzzle.bridge().letters(move.path))
    crossing.walk(move)
  }

  expect Traveler.all.all(traveler => crossing.is_across(traveler))
}

test "a new bridge has its strait's shape, and a letter and some ice on every slab" {
  strait = each(Strait.all)
  slabs = build(BridgeName { strait, number: each(1, 500, last_bridge_number) }).bridge().slabs
  for column, width in strait.widths() {
    expect slabs.count(slab => slab.cell.column == column) == width
  }

  expect slabs.all(slab => slab.letter is 'A'..='Z' and slab.thickness > 0)
  expect Set.of(slabs.map(slab => slab.cell)).size == slabs.size
  for slab in slabs {
    if is_in_narrows(strait, slab.cell) { expect easy_letters.bytes.has(slab.letter) }
  }
}

test "a name always gives the same bridge, and the next number gives another" {
  name = BridgeName { strait: :reach, number: 7 }
  expect build(name) == build(name)
  expect build(name) != build(BridgeName { ..name, number: 8 })
}

fn number_on(day: Str) -> Int { number_for_day(Date.parse(day) else panic("that's a date")) }

expect number_on("2027-01-01") == 1 and number_on("2028-01-01") == 366
expect number_on("2026-12-31") == last_bridge_number

// Links and saved games name a bridge by its number, and a slab by its place. So a change to the
// builder, the straits or the everyday words changes what they lead to, and the rest of this file
// is here to make that a choice.
test "bridges stay as they were" {
  (strait, word) =
    each((Strait.sound, "COASTAL"), (Strait.reach, "TERRACE"), (Strait.jaws, "KERNEL"))
  puzzle = build(BridgeName { strait, number: 1 })
  expect puzzle.bridge().word(puzzle.solution.moves[0].path) == word
}

// All that a link or a save relies on: each slab in its order, and the routes that set the par.
fn written_out(puzzle: Puzzle) -> Text {
  slabs = puzzle.bridge().slabs.map(slab => {
    "{slab.cell.column},{slab.cell.row} {Char(slab.letter)} {slab.thickness}"
  })

  routes = puzzle.solution.moves.map(move => {
    "{move.traveler.name} {move.path.map(slab => "{slab}").join(",")}"
  })

  (["{puzzle.bridge().last_column}"] + slabs + routes).join("; ")
}

test "every slab and route stays as it was, for a year's bridges and a spread of the rest" {
  set_time_limit(120s)
  (strait, expected) = each(
    (Strait.sound, "2134113c662e6314"),
    (Strait.reach, "b5d0b3aaae4600e1"),
    (Strait.jaws, "cc264f14a41ca7e1"),
  )

  first_year = List.filled_by(365, day => day + 1)
  spread = List.filled_by(100, step => last_bridge_number - 997 * step)
  bridges = (first_year + spread).map(number => written_out(build(BridgeName { strait, number })))
  expect fingerprint(bridges) == expected
}
