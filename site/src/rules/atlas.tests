import random
import ./crossing { replay }
import ./puzzle { BridgeName, build }
import ./samples { after, ant, coats, hot, move, small_bridge, stand }
import ./strait { Strait }

test "the atlas lists the words from a slab" {
  words = Atlas(small_bridge()).words_from[2].map(spelling => spelling.word)
  expect words.has("HOT") and words.has("HOTS")
  expect not words.has("HAT") and words.all(word => word.starts_with("H"))
}

// Every path of up to seven slabs, whether it starts a word or not.
fn all_paths(bridge: Bridge, path: [Int]) -> List<List<Int>> {
  var paths: List<List<Int>> = [path]
  for next in bridge.all_slabs() {
    if path.size < 7 and not path.has(next) and bridge.are_neighbors(path[path.size - 1], next) {
      paths.append(all_paths(bridge, path + [next]))
    }
  }

  paths
}

test "the open words are just those that the rules allow" {
  crossing = after([move(:bear, stand), move(:fox, hot)])
  open_words = Atlas(crossing.bridge).open_words(crossing, :fox)
  listed = first_slabs(crossing, :fox).flat_map(slab => open_words[slab].map(it => it.path))
  allowed = crossing.bridge.all_slabs()
    .flat_map(slab => all_paths(crossing.bridge, [slab]))
    .filter(path => crossing.refusal(move(:fox, path)) is none)
  expect listed.size > 10 and listed.sorted() == allowed.sorted()
}

test "the heavy are stranded first" {
  atlas = Atlas(small_bridge())
  expect Traveler.all.filter(traveler => atlas.is_stranded(after([]), traveler)) == []

  // This leaves 3, 4 and 2 in the middle column.
  thin = after([move(:reindeer, stand), move(:wolf, hot), move(:wolf, [5, 8, 10])])
  expect Traveler.all.filter(traveler => atlas.is_stranded(thin, traveler)) == [:bear]
}

test "nobody is stranded along the built-in routes" {
  puzzle = build(BridgeName { strait: each(Strait.all), number: each(1..=3) })
  atlas = Atlas(puzzle.bridge())
  for count in 0..=puzzle.par() {
    crossing = replay(puzzle.bridge(), puzzle.solution.moves[..count])
    expect not Traveler.all.any(traveler => atlas.is_stranded(crossing, traveler))
  }
}

// Every word on the small bridge, found without an atlas.
const small_words: List<List<Int>> = small_bridge()
  .all_slabs()
  .flat_map(slab => all_paths(small_bridge(), [slab]))
  .filter(path => dictionary.is_word(small_bridge().letters(path)))

// A slow search for a chain of unspent words, each of which would hold the traveler as things
// stand.
fn has_chain(crossing: Crossing, traveler: Traveler) -> Bool {
  bridge = crossing.bridge
  usable = small_words.filter(path => {
    not crossing.is_spent(bridge.letters(path))
      and path.all(it => crossing.ice[it] >= traveler.weight)
  })

  own = crossing.moves.last_where(it => it.traveler == traveler)
  var reached = usable.filter(path => match own {
    some(last) => bridge.are_neighbors(last.path[last.path.size - 1], path[0])
    none => bridge.slabs[path[0]].cell.column == 0
  })

  for _ in bridge.slabs {
    ends = Set.of(reached.map(path => path[path.size - 1]))
    reached += usable.filter(
      path => not reached.has(path) and ends.any(it => bridge.are_neighbors(it, path[0]))
    )
  }

  reached.any(path => bridge.lands(path))
}

test "a traveler is stranded just when no chain of words is left for them" {
  atlas = Atlas(small_bridge())
  var stranded = 0, free = 0, stranded_on_ice = 0
  for seed in 0..60 {
    var crossing = after([]), rng = random.new(seed)
    loop {
      for traveler in Traveler.all {
        is_stuck = not crossing.is_across(traveler) and not has_chain(crossing, traveler)
        expect atlas.is_stranded(crossing, traveler) == is_stuck
        if not is_stuck {
          free += 1
        } else if crossing.is_waiting(traveler) {
          stranded += 1
        } else {
          stranded_on_ice += 1
        }
      }

      moves = Traveler.all.flat_map(traveler => small_words.map(path => move(traveler, path)))
      crossing.walk(rng.choice(moves.filter(it => crossing.refusal(it) is none)) else break)
    }
  }

  // The games have to reach each answer, or they'd show nothing.
  expect free > 100 and stranded > 100 and stranded_on_ice > 10
}
