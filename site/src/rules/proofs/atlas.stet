// Why someone who's stranded can never get across.
part of atlas

spec fn Atlas.stays_in(self, slabs: Set<Int>, word: Spelling) -> Bool {
  not @bridge.lands(word.path) and every next: Int {
    if word.path.last() is some(end) and @bridge.are_neighbors(end, next) { slabs.has(next) }
  }
}

spec fn Atlas.is_explored(self, words: [List<Spelling>], slabs: Set<Int>, slab: Int) -> Bool {
  if 0 <= slab < words.size {
    every word in words[slab] { @stays_in(slabs, word) }
  }
}

// The traveler starts among these slabs, and no open word leads ashore from them, or out of them.
spec fn is_dead_end(crossing: Crossing, traveler: Traveler, slabs: Set<Int>) -> Bool {
  not crossing.is_across(traveler)
    and every slab: Int {
      if can_start(crossing, traveler, slab) { slabs.has(slab) }
    }
    and every path: List<Int> {
      if is_open(crossing, traveler, path) and slabs.has(path[0]) {
        not crossing.bridge.lands(path) and every next: Int {
          if crossing.bridge.are_neighbors(path[path.size - 1], next) { slabs.has(next) }
        }
      }
    }
}

proof fn never_lands(crossing: Crossing, traveler: Traveler, slabs: Set<Int>) {
  require is_dead_end(crossing, traveler, slabs)
  claim every later: Crossing {
    if crossing.leads_to(later) { not later.is_across(traveler) }
  } by {
    never_leaves(crossing, traveler, slabs, later, later.moves.size)
  }
}

proof fn never_leaves(
  crossing: Crossing,
  traveler: Traveler,
  slabs: Set<Int>,
  later: Crossing,
  count: Int,
) {
  require is_dead_end(crossing, traveler, slabs) and crossing.leads_to(later)
  require crossing.moves.size <= count <= later.moves.size
  claim every i in crossing.moves.size..count {
    move = later.moves[i]
    if move.traveler == traveler {
      is_open(crossing, traveler, move.path) and slabs.has(move.path[0])
    }
  }

  decreases count

  if count > crossing.moves.size {
    never_leaves(crossing, traveler, slabs, later, count - 1)
    was_open(crossing, later, count - 1)
  }
}

// Ice only thins, and a spent word stays spent.
proof fn was_open(crossing: Crossing, later: Crossing, i: Int) {
  require crossing.leads_to(later) and crossing.moves.size <= i < later.moves.size
  claim is_open(crossing, later.moves[i].traveler, later.moves[i].path)

  move = later.moves[i]
  prove every slab in move.path { crossing.ice[slab] >= move.traveler.weight } by {
    prove later.moves.sum(it => wear(it, slab)) >= later.moves[..i + 1].sum(it => wear(it, slab))
    prove later.moves[..i].sum(it => wear(it, slab)) >= crossing.moves.sum(it => wear(it, slab))
  }
}
