// Every word that can be spelled on a bridge, and who can still get over by them.
import ./bridge { Bridge }
import ./crossing { Crossing, is_walkable_word, wear }
import ./dictionary
import ./party { Traveler }

part proofs/atlas

pub data Spelling { word: Text, path: List<Int>, is_everyday: Bool }

pub fn Spelling.end(self) -> Int { @path[@path.size - 1] }

pub type Atlas {
  pub readonly bridge: Bridge,
  // Both of these have an entry for each slab.
  pub readonly neighbors: List<List<Int>>,
  pub readonly words_from: List<List<Spelling>>,
}
  claim lists_neighbors(@bridge, @neighbors)
  claim @words_from.size == @bridge.slabs.size
  // No word is left out, on any of its paths.
  claim every path: List<Int> {
    if is_walkable_word(@bridge, path) { lists_word(@bridge, @words_from[path[0]], path) }
  }

spec fn lists_neighbors(bridge: Bridge, neighbors: [List<Int>]) -> Bool {
  neighbors.size == bridge.slabs.size and every slab in 0..neighbors.size {
    every other: Int {
      neighbors[slab].has(other) == bridge.are_neighbors(slab, other)
    }
  }
}

spec fn lists_word(bridge: Bridge, words: [Spelling], path: [Int]) -> Bool {
  any spelling in words {
    spelling.path == path and spelling.word == bridge.letters(path)
  }
}

pub fn Atlas.new(bridge: Bridge) -> Atlas {
  claim result.bridge == bridge

  slabs = bridge.all_slabs()
  neighbors = slabs.map(slab => slabs.filter(other => bridge.are_neighbors(slab, other)))
  var words_from = List<List<Spelling>>()
  for slab in 0..bridge.slabs.size { words_from.push(spellings(bridge, neighbors, [slab])) }

  Atlas { bridge, neighbors, words_from }
}

// All of the words that start along `path`.
fn spellings(bridge: Bridge, neighbors: [List<Int>], path: [Int]) -> List<Spelling> {
  proved require lists_neighbors(bridge, neighbors) and path.size > 0
  claim every whole: List<Int> {
    if is_walkable_word(bridge, whole) and whole.starts_with(path) {
      lists_word(bridge, result, whole)
    }
  }

  var found = List<Spelling>()
  letters = bridge.letters(path)
  if not dictionary.starts_a_word(letters) { return found }
  if dictionary.is_word(letters) {
    found.push(Spelling {
      word: bridge.word(path),
      path,
      is_everyday: dictionary.is_everyday(letters),
    })
  }

  onward = neighbors[path[path.size - 1]]
  for at, next in onward {
    invariant every whole: List<Int> {
      if is_walkable_word(bridge, whole)
          and whole.starts_with(path)
          and (whole.size == path.size or onward[..at].has(whole[path.size])) {
        lists_word(bridge, found, whole)
      }
    }

    if not path.has(next) { found.append(spellings(bridge, neighbors, path + [next])) }
  }

  found
}

spec fn can_start(crossing: Crossing, traveler: Traveler, slab: Int) -> Bool {
  if crossing.walker() is some(walker) and walker.traveler == traveler {
    crossing.bridge.are_neighbors(walker.slab, slab)
  } else {
    crossing.bridge.is_by_near_shore(slab)
  }
}

// The slabs on which this traveler's next word can start, now or when their turn comes.
pub fn first_slabs(crossing: Crossing, traveler: Traveler) -> List<Int> {
  claim every slab: Int { result.has(slab) == can_start(crossing, traveler, slab) }

  is_walking = crossing.walker()?.traveler == traveler
  crossing.bridge.all_slabs().filter(slab => {
    if is_walking { crossing.is_in_reach(slab) } else { crossing.bridge.is_by_near_shore(slab) }
  })
}

spec fn is_open(crossing: Crossing, traveler: Traveler, path: [Int]) -> Bool {
  is_walkable_word(crossing.bridge, path)
    and every move in crossing.moves {
      crossing.bridge.letters(move.path) != crossing.bridge.letters(path)
    }
    and every slab in path { crossing.ice[slab] >= traveler.weight }
}

// For each slab, the unspent words that start there and would hold this traveler.
pub fn Atlas.open_words(self, crossing: Crossing, traveler: Traveler) -> List<List<Spelling>> {
  require @bridge == crossing.bridge
  claim result.size == @bridge.slabs.size
  claim every path: List<Int> {
    if is_open(crossing, traveler, path) {
      any spelling in result[path[0]] { spelling.path == path }
    }
  }

  spent = Set.of(crossing.moves.map(move => crossing.bridge.word(move.path)))
  @words_from.map(words => words.filter(spelling => {
    not spent.has(spelling.word) and spelling.path.all(slab => crossing.can_carry(slab, traveler))
  }))
}

// Whether no chain of words is left that would get this traveler over. It ignores the wear that's
// still to come, so someone who isn't stranded yet may not make it either.
pub fn Atlas.is_stranded(self, crossing: Crossing, traveler: Traveler) -> Bool {
  require @bridge == crossing.bridge

  // However the game goes on from here, someone who's stranded never gets across.
  claim if result {
    every later: Crossing {
      if crossing.leads_to(later) { not later.is_across(traveler) }
    }
  }

  if crossing.is_across(traveler) { return false }
  open_words = @open_words(crossing, traveler)
  starts = first_slabs(crossing, traveler)
  var to_try = copy starts, seen = Set.of(starts)
  while to_try.pop() is some(start) {
    invariant every slab in starts { seen.has(slab) }
    invariant every slab: Int {
      if seen.has(slab) { to_try.has(slab) or @is_explored(open_words, seen, slab) }
    }

    for at, spelling in open_words[start] {
      invariant every slab in starts { seen.has(slab) }
      invariant every slab: Int {
        if seen.has(slab) {
          slab == start or to_try.has(slab) or @is_explored(open_words, seen, slab)
        }
      }

      invariant every done in open_words[start][..at] { @stays_in(seen, done) }

      if crossing.bridge.lands(spelling.path) { return false }
      for next in @neighbors[spelling.end()] {
        if seen.add(next) { to_try.push(next) }
      }
    }
  }

  prove is_dead_end(crossing, traveler, seen)
  proof never_lands(crossing, traveler, seen)
  true
}
