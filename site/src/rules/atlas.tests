import ./crossing { replay }
import ./puzzle { BridgeName, build }
import ./samples { after, ant, coats, hot, move, small_bridge, stand }
import ./strait { Strait }

test "the atlas lists the words from a slab" {
  words = Atlas(small_bridge()).words_from[2].map(spelling => spelling.word)
  expect words.has("HOT") and words.has("HOTS")
  expect not words.has("HAT") and words.all(word => word.starts_with("H"))
}

// Every path of up to seven slabs, whether it starts a word or not.
fn all_paths(bridge: Bridge, path: [Int]) -> List<List<Int>> {
  var paths: List<List<Int>> = [path]
  for next in bridge.all_slabs() {
    if path.size < 7 and not path.has(next) and bridge.are_neighbors(path[path.size - 1], next) {
      paths.append(all_paths(bridge, path + [next]))
    }
  }

  paths
}

test "the open words are just those that the rules allow" {
  crossing = after([move(:bear, stand), move(:fox, hot)])
  open_words = Atlas(crossing.bridge).open_words(crossing, :fox)
  listed = first_slabs(crossing, :fox).flat_map(slab => open_words[slab].map(it => it.path))
  allowed = crossing.bridge.all_slabs()
    .flat_map(slab => all_paths(crossing.bridge, [slab]))
    .filter(path => crossing.refusal(move(:fox, path)) is none)
  expect listed.size > 10 and listed.sorted() == allowed.sorted()
}

test "the heavy are stranded first" {
  atlas = Atlas(small_bridge())
  expect Traveler.all.filter(traveler => atlas.is_stranded(after([]), traveler)) == []

  // This leaves 3, 4 and 2 in the middle column.
  thin = after([move(:reindeer, stand), move(:wolf, hot), move(:wolf, [5, 8, 10])])
  expect Traveler.all.filter(traveler => atlas.is_stranded(thin, traveler)) == [:bear]
}

test "nobody is stranded along the built-in routes" {
  puzzle = build(BridgeName { strait: each(Strait.all), number: each(1..=3) })
  atlas = Atlas(puzzle.bridge())
  for count in 0..=puzzle.par() {
    crossing = replay(puzzle.bridge(), puzzle.solution.moves[..count])
    expect not Traveler.all.any(traveler => atlas.is_stranded(crossing, traveler))
  }
}
