import ./dictionary

test "the built-in routes get all five over, by everyday words" {
  puzzle = build(BridgeName { strait: each(Strait.all), number: each(1..=20) })
  var crossing = Crossing(puzzle.bridge())
  for move in puzzle.solution.moves {
    expect dictionary.is_everyday(puzzle.bridge().letters(move.path))
    crossing.walk(move)
  }

  expect Traveler.all.all(traveler => crossing.is_across(traveler))
}

test "a new bridge has its strait's shape, and a letter and some ice on every slab" {
  strait = each(Strait.all)
  slabs = build(BridgeName { strait, number: each(1, 500, last_bridge_number) }).bridge().slabs
  for column, width in strait.widths() {
    expect slabs.count(slab => slab.cell.column == column) == width
  }

  expect slabs.all(slab => slab.letter is 'A'..='Z' and slab.thickness > 0)
  expect Set.of(slabs.map(slab => slab.cell)).size == slabs.size
  for slab in slabs {
    if is_in_narrows(strait, slab.cell) { expect easy_letters.bytes.has(slab.letter) }
  }
}

test "a name always gives the same bridge, and the next number gives another" {
  name = BridgeName { strait: :reach, number: 7 }
  expect build(name) == build(name)
  expect build(name) != build(BridgeName { ..name, number: 8 })
}

fn number_on(day: Str) -> Int { number_for_day(Date.parse(day) else panic("that's a date")) }

expect number_on("2027-01-01") == 1 and number_on("2028-01-01") == 366
expect number_on("2026-12-31") == last_bridge_number

// Links and saved games name a bridge by its number. So a change to the builder, or to the everyday
// words, changes what they lead to, and this is here to make that a choice.
test "bridges stay as they were" {
  (strait, word) =
    each((Strait.sound, "COASTAL"), (Strait.reach, "TERRACE"), (Strait.jaws, "KERNEL"))
  puzzle = build(BridgeName { strait, number: 1 })
  expect puzzle.bridge().word(puzzle.solution.moves[0].path) == word
}
