// Builds every bridge, and checks that links and saves still lead to the same ones. The tests only
// pin a sample, since this takes a few minutes.
import codec
import sha256
import /site/src/rules/dictionary
import /site/src/rules/puzzle { BridgeName, Puzzle, build, last_bridge_number }
import /site/src/rules/strait { Strait }

table pinned(strait: Strait) -> Str {
  :sound => "f7a963c702bc7ba4"
  :reach => "fc243da46b12a513"
  :jaws  => "e39b86f26c2e768a"
}

fn written_out(puzzle: Puzzle) -> Text {
  slabs =
    puzzle.bridge().slabs.map(it => "{it.cell.column},{it.cell.row} {it.letter} {it.thickness}")
  routes = puzzle.solution.moves.map(move => {
    "{move.traveler.name} {move.path.map(slab => "{slab}").join(",")}"
  })

  (["{puzzle.bridge().last_column}"] + slabs + routes).join("; ")
}

fn is_everyday(puzzle: Puzzle) -> Bool {
  puzzle.solution.moves.all(move => dictionary.is_everyday(puzzle.bridge().letters(move.path)))
}

fn main() -> u8 {
  var status: u8 = 0
  for strait in Strait.all {
    var bridges = List<Text>()
    for number in 1..=last_bridge_number {
      puzzle = build(BridgeName { strait, number })
      if not is_everyday(puzzle) { panic("a built-in route has a rare word") }
      bridges.push(written_out(puzzle))
    }

    found = codec.hex(sha256.sha256(bridges.join("\n"))[..8])
    if found == pinned(strait) {
      Console.print("{strait.title} is as it was.")
    } else {
      Console.print("{strait.title} has changed, and its fingerprint is now {found}.")
      status = 1
    }
  }

  status
}
